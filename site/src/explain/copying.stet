// What copying a formula to another cell would do to each of its references.
import ../formula/address
import ../formula/reference { Offset, Reference }
import ../formula/settings { Settings }
import ../formula/syntax { Expr, Span }

pub table Fate | title: Str            | is_worrying: Bool {
  stays        | "Stays put"           | false
  follows      | "Follows its row"     | false
  sidesteps    | "Moves sideways"      | false
  may_drift    | "May drift"           | true
  drifts       | "Drifts"              | true
  stretches    | "Changes size"        | true
  breaks       | "Falls off the sheet" | true
}

// The row that the formula is in. It's `tied` if nobody has said, and several are equally likely.
pub type OwnRow = known(Int) | tied(List<Int>) | unknown

// A reference, all the places where it's written that way, and what it is in the copy.
pub type Move {
  pub readonly before: Reference,
  pub readonly after: Reference?,
  pub readonly fate: Fate,
  pub readonly spans: List<Span> = [],
}
  // The preview is drawn from these, so it can't show an anchored row or column moving.
  claim if @after is some(after) { keeps_anchors(@before, after) }

spec fn keeps_anchors(before: Reference, after: Reference) -> Bool {
  every (was, now) in [
    (before.first.row, after.first.row),
    (before.first.column, after.first.column),
    (before.far().row, after.far().row),
    (before.far().column, after.far().column),
  ] {
    if was is :anchored(_) { now == was }
  }
}

pub fn Move.after_text(self) -> Text { @after.map(after => address.write(after)) else "#REF!" }

// A reference to the formula's own row is meant to follow it, unless it's a setting.
pub fn moves(
  formula: Expr,
  offset: Offset,
  own_row: OwnRow,
  settings: Settings = Settings {},
) -> List<Move> {
  // What's proved of one reference's copy holds for each in the preview.
  claim every shown in result { shown.after == shown.before.copied(offset) }

  // While rows tie, no reference that moves is called harmless.
  claim every shown in result {
    if own_row is :tied(_) and shown.after != shown.before { shown.fate.is_worrying }
  }

  // A setting that moves is a warning in any row, and never one that waits for the row.
  claim every shown in result {
    if settings.has_cell(shown.before) and shown.after != shown.before {
      shown.fate is :drifts | :stretches | :breaks
    }
  }

  var found = Map<Reference, Move>()
  for (before, span) in references(formula) {
    row: OwnRow = if settings.has_cell(before) { :unknown } else { own_row }
    found.get_or_insert(before, move(before, offset, row)).spans.push(span)
  }

  found.values()
}

fn move(before: Reference, offset: Offset, own_row: OwnRow) -> Move {
  // Nobody is told that a reference stays put when it doesn't, or the other way round.
  claim (result.fate is :stays) == (before.copied(offset) == before)

  // A move gets no warning only if the reference lies in the formula's own row, on its own sheet.
  claim if result.fate is not :stays and not result.fate.is_worrying {
    not before.sheet.ends_with("!") and own_row is :known(row) and before.rows() == (row, row)
  }

  after = before.copied(offset) else return Move { before, after: none, fate: :breaks }
  Move {
    before,
    after,
    fate: if after == before { :stays } else { fate_of_moved(before, after, own_row) },
  }
}

fn fate_of_moved(before: Reference, after: Reference, own_row: OwnRow) -> Fate {
  if shape(before) != shape(after) { return :stretches }
  row = only_row(before) else return :drifts

  // The answer needn't be one of the tied rows, so any row could still turn out to be its own.
  if own_row is :tied(_) { return :may_drift }
  if own_row != :known(row) { return :drifts }
  if before.columns() == after.columns() { :follows } else { :sidesteps }
}

fn shape(reference: Reference) -> (Int, Int) {
  ((top, bottom), (left, right)) = (reference.rows(), reference.columns())
  (bottom - top, right - left)
}

// The row of a reference that lies in just one of this sheet's, and isn't anchored to it.
fn only_row(reference: Reference) -> Int? {
  if reference.sheet.ends_with("!") { return none }
  if reference.first.row is :loose(row) and reference.far().row == :loose(row) { row } else { none }
}

// A formula is probably in the row from which it reads the most cells, settings aside.
pub fn likely_row(formula: Expr, settings: Settings = Settings {}) -> OwnRow {
  var cells = Map<Int, Set<Reference>>()
  for (reference, _) in references(formula) {
    if settings.has_cell(reference) { continue }
    if only_row(reference) is some(row) { cells.get_or_insert(row, Set()).add(reference) }
  }

  most = cells.map((_, in_row) => in_row.size).max() else return :unknown
  rows = cells.keys().filter(row => cells[row].size == most)
  if rows is [row] { :known(row) } else { :tied(rows.sorted()) }
}

// They're in the order in which they're written.
fn references(expr: Expr) -> List<(Reference, Span)> {
  if expr.form is :reference(reference) { return [(reference, expr.span)] }
  expr.operands.flat_map(operand => references(operand))
}

// A piece of the copied formula. Only a reference has a fate.
pub data Stretch { text: Text, fate: Fate? = none }

pub fn copied_formula(source: Str, all_moves: [Move]) -> List<Stretch> {
  changes = all_moves.flat_map(
    it => it.spans.map(
      span => (
        span,
        Stretch {
          text: if it.fate is :stays { span.of(source) } else { it.after_text() },
          fate: it.fate,
        },
      )
    )
  )
  spliced(source, changes)
}

// The formula with a $ on every part of this reference.
pub fn with_anchor(source: Str, drifting: Move) -> Text {
  anchored = Stretch { text: address.write(drifting.before.anchored()) }
  spliced(source, drifting.spans.map(span => (span, anchored))).map(it => it.text).join("")
}

fn spliced(source: Str, changes: [(Span, Stretch)]) -> List<Stretch> {
  var stretches = List<Stretch>(), at = 0
  for (span, stretch) in changes.sorted_by(change => change.0.start) {
    stretches.extend([Stretch { text: source[at..span.start] }, stretch])
    at = span.end
  }

  stretches + [Stretch { text: source[at..] }]
}
