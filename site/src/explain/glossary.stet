// What the person has said about a formula's cells: a name for each, a value to try, which of them
// are settings, and the tables that its lookups read.
import fields
import json { Json }

import ../formula/address
import ../formula/entry { read_entry, read_error }
import ../formula/evaluate { Trial, is_cell, is_input }
import ../formula/names { Extent }
import ../formula/reference { Reference }
import ../formula/settings { Settings, can_be_setting }
import ../formula/spelling { reference_spelling, standard_spelling }
import ../formula/syntax { Expr, Span }
import ../logic/value { Value }

// `extent` is their answer about a defined name, and `table` is what they pasted for a range.
pub data Note {
  name: Text = "",
  typed: Text = "",
  extent: Extent = :unanswered,
  is_setting: Bool = false,
  table: Text = "",
}

pub Note is Json

pub fn Note.has_mark_or_table(self) -> Bool { @is_setting or not @table.is_blank() }

// The notes are kept by their inputs' standard spellings.
pub data Glossary { notes: Map<Text, Note> = Map() }
pub Glossary is Json

pub fn Glossary.note(self, key: Str) -> Note { @notes.get(key) else Note {} }

pub fn Glossary.change_note(edit self, key: Str, change: fn(edit Note)) {
  change(edit @notes.get_or_insert(key, Note {}))
}

pub fn Glossary.name(self, expr: Expr) -> Text? { @name_for(standard_spelling(expr)) }

pub fn Glossary.reference_name(self, reference: Reference) -> Text? {
  @name_for(reference_spelling(reference))
}

pub fn Glossary.name_for(self, key: Str) -> Text? {
  name = Text(@note(key).name.trim())
  if name.is_empty() { none } else { name }
}

pub fn Glossary.answers(self) -> Map<Text, Extent> {
  var answers = Map<Text, Extent>()
  for key, note in @notes {
    if note.extent is not :unanswered { answers[key] = note.extent }
  }

  answers
}

// A cell that's empty or holds an error counts as unmarked.
pub fn Glossary.settings(self) -> Settings {
  var settings = Settings {}
  for key, note in @notes {
    if note.is_setting and note.value() is some(value) { settings.cells.values[key] = value }
    if not note.table.is_blank() { settings.tables[key] = note.table }
  }

  settings
}

fn Note.value(self) -> Value? {
  if @typed.is_blank() or read_error(@typed) is not none { return none }
  read_entry(@typed).value
}

// No mark is made or lost, what's marked keeps its value, and no table changes.
pub spec fn keeps_settings(before: Glossary, after: Glossary) -> Bool {
  every key: Text {
    after.note(key).is_setting == before.note(key).is_setting
      and after.note(key).table == before.note(key).table
      and if before.note(key).is_setting { after.note(key).typed == before.note(key).typed }
  }
}

// Types a value that the page has picked. Even an empty cell is left alone if it's marked, since
// filling it would make up a setting.
pub fn Glossary.try_value(edit self, key: Str, typed: Str) {
  claim keeps_settings(old self, self)
  claim if not old @note(key).is_setting { @note(key).typed == typed }

  if not @note(key).is_setting { @notes.get_or_insert(key, Note {}).typed = typed }
}

// Why a cell counts as unmarked, though it's marked as a setting.
pub fn Glossary.ignored_mark(self, mention: Mention) -> Text? {
  note = @note(mention.key)
  if not note.is_setting { return none }
  reason = if not mention.can_be_setting {
    "isn't taken for one cell"
  } else if note.typed.is_blank() {
    "has no value"
  } else if note.value() is none {
    "holds an error"
  } else {
    return none
  }

  "{mention.written} {reason}, so it isn't used as a setting."
}

pub fn Glossary.trial(self) -> Trial {
  var trial = Trial {}
  for key, note in @notes {
    if read_error(note.typed) is some(code) {
      trial.errors[key] = code
    } else if note.value() is some(value) {
      trial.values[key] = value
    }
  }

  trial
}

// A `lookup` is any call whose answer only the spreadsheet knows. One that has its table is
// `worked_out`.
pub type MentionKind = cell | range | lookup | worked_out

pub fn MentionKind.needs_value(self) -> Bool { self is :cell | :lookup }

// Something that the formula reads, and all the places where it does.
pub data Mention {
  key key: Text,
  written: Text,
  kind: MentionKind,
  can_be_setting: Bool,
  spans: List<Span> = [],
}

pub Mention is fields.Fields

pub fn mentions(formula: Expr, source: Str) -> List<Mention> {
  var found = Map<Text, Mention>()
  add_mentions(edit found, formula, source)
  found.values()
}

fn add_mentions(edit found: Map<Text, Mention>, expr: Expr, source: Str) {
  for operand in expr.operands { add_mentions(edit found, operand, source) }

  kind: MentionKind = match expr.form {
    :reference(_) | :name(_, _) => if is_cell(expr) { :cell } else { :range }
    :call(_) if is_input(expr) => :lookup
    :call(_) if expr.table is not none => :worked_out
    else => return
  }

  key = standard_spelling(expr)
  first = Mention { key, written: label(expr, source), kind, can_be_setting: can_be_setting(expr) }
  found.get_or_insert(key, first).spans.push(expr.span)
}

// What to call something that hasn't been given a name.
pub fn label(expr: Expr, source: Str) -> Text {
  if expr.form is :reference(reference) { address.plain(reference) } else { expr.span.of(source) }
}
