// A piece of English, in which names and figures are marked so that a view can make them stand out.

pub type Role = plain | name | figure | part
pub data Words { text: Text, role: Role }
pub type Phrase = List<Words>

pub fn plain(text: Str) -> Phrase { [Words { text, role: :plain }] }

pub fn marked(text: Str, role: Role) -> Phrase { [Words { text, role }] }

// Puts the phrases in place of the underscores, in order.
pub fn fill(pattern: Str, phrases: [Phrase]) -> Phrase {
  var filled = Phrase()
  for i, between in pattern.split_text("_") {
    if i > 0 { filled.extend(phrases[i - 1]) }
    if not between.is_empty() { filled.append(plain(between)) }
  }

  filled
}

pub fn joined(phrases: [Phrase], separator: Str) -> Phrase {
  fill(List.filled(phrases.size, Text("_")).join(separator), phrases)
}

// Lists the phrases as "a, b and c".
pub fn listed(phrases: [Phrase], conjunction: Str) -> Phrase {
  if phrases.size < 2 { return joined(phrases, "") }
  last = phrases.size - 1
  fill("_ {conjunction} _", [joined(phrases[..last], ", "), phrases[last]])
}

pub fn text_of(phrase: [Words]) -> Text { phrase.map(words => words.text).join("") }
