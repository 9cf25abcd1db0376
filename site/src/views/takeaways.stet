// Buttons for taking the work back to the spreadsheet.
import browser
import icons { Icon }
import widgets/toasts

import ../explain/handover { handover_note }
import ../state
import ./preview

pub view CopyFormula() {
  <button class="ghost small" disabled={state.formula.is_blank()} on.click={copy_formula()}>
    <Icon name={icons.clipboard_copy}/>"Copy"
  </button>
}

action copy_formula() {
  skip if running

  is_copied = await Clipboard.write(state.formula)
  toasts.show(if is_copied { "The formula was copied." } else { "This browser wouldn't copy it." })
}

pub view SaveNote() {
  <button class="ghost" disabled={state.parsed is not :understood(_)} on.click={save_note()}>
    <Icon name={icons.download}/>"Save a handover note"
  </button>
}

fn save_note() {
  :understood(tree) = state.parsed else return
  note = state.say(tree, it => handover_note(it, state.own_row, preview.distances))
  Files.download(File([note], "formula-handover.txt"))
}
