import icons { Icon }
import site
import widgets/toasts

import ./state
import ./views/cells { Cells }
import ./views/editor { Editor }
import ./views/explanation { Explanation }
import ./views/names { Names }
import ./views/tables { Tables }
import ./views/takeaways { SaveNote }

const config = site.Config { base: "./" }

view Page() {
  <header class="masthead">
    <hgroup>
      <h1>"Inherited Formula Explained"</h1>
      <p>
        "Whoever wrote it has left. Paste it here to read what it really does. Nothing leaves your browser."
      </p>
    </hgroup>
    <div class="row">
      if state.has_earlier_work {
        <button on.click={go_back()}>"Back to my earlier formula"</button>
      }
      <button class="ghost" on.click={state.show_example()}>"Show the example"</button>
      <SaveNote/>
      <button class="primary" on.click={start_afresh()}>
        <Icon name={icons.clipboard_paste}/>"Explain my own"
      </button>
    </div>
  </header>
  <main class="desk">
    <div class="workings">
      <Editor/>
      if state.parsed is :understood(tree) {
        <Names tree={tree}/>
        <Cells tree={tree}/>
        <Tables tree={tree}/>
      }
    </div>
    <div class="explanation">
      match state.parsed {
        :understood(tree) => <Explanation tree={tree}/>
        :unreadable(_) => <Waiting title="This formula can't be read yet">
          "The place where it goes wrong is marked in red."
        </Waiting>
        :empty => <Waiting title="Paste a formula to begin">
          "In Excel or Google Sheets, click its cell, and copy all the text in the formula bar above the sheet."
        </Waiting>
      }
    </div>
  </main>
  <toasts.ToastList/>
}

view Waiting(title: Str, children: view()) {
  <div class="empty"><Icon name={icons.git_fork}/><h2>{title}</h2><p>children()</p></div>
}

fn go_back() {
  state.show_earlier_work()
  Window.focus("formula")
}

fn start_afresh() {
  state.clear_work()
  Window.focus("formula")
}
