// What the page knows. Only the work is stored, and the rest follows from it.
import storage
import widgets/toasts

import ./explain/copying { Move, OwnRow, likely_row, with_anchor }
import ./explain/english { Speaker }
import ./explain/glossary { Note }
import ./explain/tree { Branch, Tree }
import ./explain/witness { values_leading_to }
import ./formula/names { Extent }
import ./formula/settings { Settings }
import ./formula/syntax { Span, Unreadable }
import ./work { Work }

pub type Parsed = empty | unreadable(Unreadable) | understood(Tree)

pub table Section | title: Str {
  decisions       | "Decision tree"
  amounts         | "Amounts"
  problems        | "Problems"
  constants       | "Constants"
  copying         | "Copying"
}

live saved = storage.slot("work", work.example(), on.outside_change: offer_undo.stop())

// What the example has taken the place of, with the latest last.
live set_aside = storage.slot("set_aside", List<Work>())
pub live has_earlier_work = not @set_aside.value.is_empty()
pub live formula = @saved.value.formula
pub live glossary = @saved.value.glossary
pub live stated_row = @saved.value.row

// The tree follows only this much of the glossary, so typing a name or a value to try doesn't
// rebuild it.
live answers = @glossary.answers()
live settings = @glossary.settings()
pub live parsed = parse_formula(@formula, @answers, @settings)

pub live guessed_row: OwnRow = if @parsed is :understood(tree) {
  likely_row(tree.formula, settings: tree.settings())
} else {
  :unknown
}

pub live own_row: OwnRow = if @stated_row is some(row) { :known(row) } else { @guessed_row }
pub live trial = @glossary.trial()

pub var section = Section.decisions

// The parts of the formula that belong to whatever is under the pointer, or has the focus.
pub var pointed_at: List<Span> = []

fn parse_formula(text: Str, given: Map<Text, Extent>, kept: Settings) -> Parsed {
  if text.is_blank() { return :empty }
  Parsed.understood(Tree(text, answers: given, settings: kept)) catch problem {
    :unreadable(problem)
  }
}

// What the tree's speaker says, with the names and values that have been given. A speaker borrows
// those, so it can't be returned, and passing one from view to view redraws more at each key.
pub fn say<T: Owned>(tree: Tree, words: fn(Speaker) -> T) -> T {
  words(Speaker { tree, glossary: @glossary })
}

pub fn point_at(spans: [Span]) { @pointed_at = spans }

pub fn show_section(chosen: Section) {
  @section = chosen
  @pointed_at = []
}

pub fn show_branch(id: Int) {
  show_section(:decisions)
  Window.focus("branch-{id}")
}

pub fn set_formula(text: Str) {
  @pointed_at = []
  change_work(it => it.set_formula(text))
}

pub fn set_name(key: Str, name: Str) { change_note(key, it => it.name = name) }

pub fn set_extent(key: Str, extent: Extent) { change_note(key, it => it.extent = extent) }

pub fn mark_setting(key: Str, is_setting: Bool) {
  change_note(key, it => it.is_setting = is_setting)
}

pub fn set_table(key: Str, pasted: Str) { change_note(key, it => it.table = pasted) }

pub fn remove_table(key: Str) {
  var next = copy @saved.value
  next.glossary.change_note(key, it => it.table = "")
  replace_work(next, "The table was removed.")
}

pub fn set_value(key: Str, typed: Str) { change_note(key, it => it.typed = typed) }

pub fn try_value(key: Str, typed: Str) { change_work(it => it.glossary.try_value(key, typed)) }

pub fn try_branch(tree: Tree, branch: Branch) {
  found = say(tree, it => values_leading_to(it, branch)) else return toasts.show(
    "The page couldn't pick values for that one. Type some that fit its conditions."
  )

  replace_work(
    Work { ..@saved.value, glossary: found },
    "The cells' values were changed to lead there.",
  )
}

pub fn set_row(row: Int?) { change_work(it => it.row = row) }

pub fn anchor(drifting: Move) {
  mended = Work { ..@saved.value, formula: with_anchor(@formula, drifting) }
  replace_work(mended, "It's anchored here. Copy the formula back to your sheet when you're done.")
}

pub fn show_example() {
  current = copy @saved.value
  if not current.is_own() { return replace_work(work.example(), "This is the example.") }
  @set_aside.change(it => it.push(current))
  show_work(work.example())
  toasts.show("This is the example. Your formula has been set aside.")
}

// What's showing goes to the back of the line, so repeating this visits every formula.
pub fn show_earlier_work() {
  current = copy @saved.value
  earlier = @set_aside.change(it => {
    if current.is_own() { it.insert(0, current) }
    it.pop()
  })

  show_work(earlier else return)
}

// Its Undo stays until the next change, since there's no other way back.
pub fn clear_work() {
  replace_work(work.blank(), "The formula and its names were cleared.", undo_time: 0s)
}

fn change_note(key: Str, change: fn(edit Note)) {
  change_work(it => it.glossary.change_note(key, change))
}

fn change_work(change: fn(edit Work)) {
  offer_undo.stop()
  @saved.change(change)
}

// Replaces the work, and offers to bring it back.
fn replace_work(next: Work, message: Str, undo_time: Duration = 10s) {
  if next == @saved.value { return }
  before = copy @saved.value
  show_work(next)
  offer_undo(before, message, undo_time)
}

fn show_work(next: Work) {
  offer_undo.stop()
  @pointed_at = []
  @saved.set(next)
}

// Every other change stops this, since an Undo would then throw that change away.
action offer_undo(before: Work, message: Text, duration: Duration) {
  restart if running

  if await toasts.show_with_button(message, "Undo", duration: duration) { @saved.set(before) }
}
