import ../explain/phrase { Words }

pub view Sentence(phrase: [Words]) {
  for i, words in phrase key i {
    if words.role is :plain {
      {words.text}
    } else {
      <span class="said-{words.role.name}">{words.text}</span>
    }
  }
}
