// The whole explanation as plain text, to leave for whoever inherits the formula next.
import ../formula/address
import ../formula/reference { Offset }
import ../formula/tables { read_cells }
import ./advice { advise }
import ./constants { constants }
import ./copying { OwnRow, moves }
import ./distance { Distances, in_words }
import ./english { Speaker, part_name }
import ./findings { findings }
import ./glossary { mentions }
import ./phrase { listed, plain, text_of }
import ./remarks { date_remark, table_remarks }
import ./verdict { rounding_warnings, verdict }

pub fn handover_note(speaker: Speaker, own_row: OwnRow, distances: Distances) -> Text {
  tree = speaker.tree
  advice = findings(tree).map(finding => advise(speaker, finding))
  sections: List<(Text, List<Text>)> = [
    ("The formula", [tree.source]),
    ("Its cells", named_cells(speaker)),
    ("Its defined names", extents(speaker)),
    ("Its settings", settings(speaker)),
    ("Its tables", tables(speaker)),
    ("How it decides", decisions(speaker)),
    ("Problems", advice.map(it => "{it.title}. {text_of(it.reason)}")),
    ("Too close to call", close_result(speaker)),
    ("Buried constants", constants(speaker).map(it => "{it.shown}: {it.jobs.join("; ")}")),
    copy_section(speaker, own_row, distances),
  ]

  sections
    .filter(((_, lines)) => not lines.is_empty())
    .map(((title, lines)) => "{title.upper_ascii()}\n{lines.join("\n")}\n")
    .join("\n")
}

// A warning is about the values being tried, so they come first.
fn close_result(speaker: Speaker) -> List<Text> {
  warnings = rounding_warnings(speaker)
  if warnings.is_empty() { return [] }

  var lines = List<Text>()
  for mention in mentions(speaker.tree.formula, speaker.tree.source) {
    typed = speaker.glossary.note(mention.key).typed
    if mention.kind.needs_value() and not typed.is_blank() {
      lines.push("{mention.written}: {typed}")
    }
  }

  lines.push("Result: {verdict(speaker).result}")
  lines + warnings
}

// It's about the copy that the page shows, or else about one a row down.
fn copy_section(speaker: Speaker, own_row: OwnRow, distances: Distances) -> (Text, List<Text>) {
  offset = if distances is :usable(given) and given != (Offset {}) {
    given
  } else {
    Offset { rows: 1 }
  }

  var lines = drifts(speaker, own_row, offset)
  if distances is :unusable(_) {
    if lines.is_empty() { lines.push("No reference drifts.") }
    lines.insert(
      0,
      "The distance on the page couldn't be used, so this describes a copy one row down.",
    )
  }

  ("If it's copied {in_words(offset)}", lines)
}

fn drifts(speaker: Speaker, own_row: OwnRow, offset: Offset) -> List<Text> {
  var lines = List<Text>()
  if own_row is :tied(rows) {
    options = text_of(listed(rows.map(row => plain("{row}")), "or"))
    lines.push("Nobody has said which row the formula is in. It could be {options}.")
  }

  for move in moves(speaker.tree.formula, offset, own_row, settings: speaker.tree.settings()) {
    if not move.fate.is_worrying { continue }
    mark = if move.fate is :may_drift { " [{move.fate.title}]" } else { "" }
    lines.push("{address.write(move.before)} becomes {move.after_text()}{mark}")
  }

  lines
}

fn named_cells(speaker: Speaker) -> List<Text> {
  mentions(speaker.tree.formula, speaker.tree.source).filter_map(
    mention => speaker.glossary.name_for(mention.key).map(name => "{mention.written}: {name}")
  )
}

fn extents(speaker: Speaker) -> List<Text> {
  speaker.tree.asked_names.map((key, name) => match speaker.glossary.note(key).extent {
    :one_cell => "{name} is one cell."
    :several => "{name} is several cells."
    :unanswered => "Nobody has said whether {name} is one cell or several."
  })
}

fn settings(speaker: Speaker) -> List<Text> {
  var lines = List<Text>()
  for mention in mentions(speaker.tree.formula, speaker.tree.source) {
    note = speaker.glossary.note(mention.key)
    if not note.is_setting { continue }
    if speaker.glossary.ignored_mark(mention) is some(why) {
      lines.push(why)
      continue
    }

    lines.push("{titled(speaker, mention.key)}: {note.typed.trim()}")
    if date_remark(note.typed) is some(remark) { lines.push(remark) }
  }

  lines
}

fn tables(speaker: Speaker) -> List<Text> {
  var lines = List<Text>()
  for range in speaker.tree.table_ranges() {
    pasted = speaker.glossary.note(range).table
    if pasted.is_blank() { continue }
    lines.push("{titled(speaker, range)}:")
    lines.append(read_cells(pasted).map(row => "    {row.join("\t")}"))
    lines.append(speaker.tree.refusals(range))
    said = table_remarks(speaker.tree, range, pasted)
    if said.text_warning is some(warning) { lines.push(warning) }
    if said.date_remark is some(remark) { lines.push(remark) }
  }

  lines
}

// A cell or a range as it's written, with any friendly name.
fn titled(speaker: Speaker, key: Str) -> Text {
  speaker.tree.labels[key] + (speaker.glossary.name_for(key).map(it => " ({it})") else "")
}

fn decisions(speaker: Speaker) -> List<Text> {
  var lines = List<Text>()
  if speaker.overall() is some(sentence) { lines.push(text_of(sentence)) }
  for root in speaker.tree.roots { add_choice(edit lines, speaker, root, "") }

  lines
}

fn add_choice(edit lines: List<Text>, speaker: Speaker, id: Int, indent: Str) {
  choice = speaker.tree.choices[id]
  if choice.part is some(part) {
    lines.push("{indent}{part_name(part)} is decided like this.")
  }

  for position, branch_id in choice.branches {
    branch = speaker.tree.branches[branch_id]
    number = branch.outcome.map(outcome => "({outcome}) ") else ""
    warning = speaker.caveat(branch).map(it => " [{it.words}]") else ""
    lines.push("{indent}{number}{text_of(speaker.branch(branch, position == 0))}{warning}")
    for inner in branch.choices() { add_choice(edit lines, speaker, inner, "{indent}    ") }
  }
}
