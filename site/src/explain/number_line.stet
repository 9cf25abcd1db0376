// Lays out which amounts of one subject lead to each outcome.
//
// The thresholds are evenly spaced, since 0, 50 and 500,000 wouldn't be readable to scale. A place
// on the line is a "stop". The thresholds are at the odd stops, and the stretches between at the
// even.
import ../formula/entry { show_amount }
import ../logic/condition { World, follows }
import ../logic/interval { Bound, Interval }
import ../logic/value { Amount, Value }
import ../logic/value_set { ValueSet }
import ./english { Speaker }
import ./limits { requirement, subject_name }
import ./phrase { Phrase, joined, plain, text_of }
import ./samples { amount_within }
import ./thresholds { rounded_threshold }
import ./tree { Branch, Tree }

pub data NumberLine { key subject: Int, thresholds: List<Amount>, lanes: List<Lane> }

// An outcome, and the subject's values that can lead to it.
pub data Lane { key branch: Int, values: ValueSet }

// There's one for each subject that's compared with an amount, and the busiest comes first.
pub fn number_lines(tree: Tree) -> List<NumberLine> {
  var lines = List<NumberLine>()
  for subject in 0..tree.catalog.subjects.size {
    var thresholds = List<Amount>()
    for check in tree.catalog.checks_on(subject) {
      if check is :amount(_, threshold) and not thresholds.has(threshold) {
        thresholds.push(threshold)
      }
    }

    if thresholds.is_empty() { continue }
    thresholds.sort_with((a, b) => a < b)
    lines.push(NumberLine {
      subject,
      thresholds,
      lanes: tree.branches.filter_map(it => lane(it, subject)),
    })
  }

  lines.sorted_by(line => -line.thresholds.size)
}

// An outcome that's decided before the subject is ever looked at has no lane.
fn lane(branch: Branch, subject: Int) -> Lane? {
  // No value that leads to the outcome is left off its lane.
  claim if result is some(drawn) {
    every world: World {
      if follows(world, branch.taken.reach.route) { drawn.values.has(world.value(subject)) }
    }
  }

  // The lane has just what the ways to that outcome allow.
  claim if result is some(drawn) {
    drawn.branch == branch.id and every value: Value {
      drawn.values.has(value)
        == branch.taken.reach.cases.any(case => case.values(subject).has(value))
    }
  }

  reach = branch.taken.reach
  is_asked = reach.route.any(step => step.condition.comparisons().any(it => it.subject == subject))
  if branch.outcome is none or not is_asked { return none }

  var values = ValueSet {}
  for case in reach.cases { values = values.union(case.values(subject)) }

  Lane { branch: branch.id, values }
}

pub fn NumberLine.last_stop(self) -> Int { 2 * @thresholds.size }

pub fn NumberLine.stop_of(self, amount: Amount) -> Int {
  @thresholds.count(threshold => threshold < amount)
    + @thresholds.count(threshold => threshold <= amount)
}

// The needle stands on a threshold only for exactly that amount, and otherwise on the right side.
pub proof fn needle_keeps_its_side(line: NumberLine, amount: Amount, threshold: Amount) {
  require line.thresholds.has(threshold)
  claim (line.stop_of(amount) < line.stop_of(threshold)) == (amount < threshold)
  claim (line.stop_of(amount) > line.stop_of(threshold)) == (amount > threshold)
}

// An empty cell is compared as a zero, and text has no place on the line.
pub fn NumberLine.stop_of_value(self, value: Value) -> Int? {
  match value {
    :number(amount) => @stop_of(amount)
    :blank => @stop_of(0.0)
    :text(_) | :truth(_) => none
  }
}

pub fn NumberLine.amount_at(self, stop: Int) -> Amount? {
  // A click on a threshold tries exactly that, and the stops beside it try the side that they're
  // on.
  claim every i, threshold in @thresholds {
    (if stop == 2 * i + 1 { result == threshold })
      and (if stop == 2 * i and result is some(amount) { amount < threshold })
      and (if stop == 2 * i + 2 and result is some(amount) { amount > threshold })
  }

  if stop % 2 == 1 { return @thresholds.get(stop / 2) }
  amount_within(Interval { low: @short_of(stop / 2 - 1), high: @short_of(stop / 2) })
}

fn NumberLine.short_of(self, position: Int) -> Bound? {
  Bound { amount: try @thresholds.get(position), is_included: false }
}

// How far along the line a stop is, as a percentage.
pub fn NumberLine.percent(self, stop: Int) -> F64 {
  (100.0 * F64(stop + 1) / F64(@last_stop() + 2)).round_to(2)
}

// Where an interval's bar starts and ends, as percentages.
pub fn NumberLine.extent(self, interval: Interval) -> (F64, F64) {
  (
    interval.low.map(low => @percent(@stop_of(low.amount))) else 0.0,
    interval.high.map(high => @percent(@stop_of(high.amount))) else 100.0,
  )
}

pub fn NumberLine.title(self, speaker: Speaker) -> Text {
  name = text_of(subject_name(speaker, @subject))
  is_contest = speaker.tree.catalog.subjects[@subject] is :contest(_, _)
  if is_contest { "{name} against {@label(speaker, 0.0)}" } else { name }
}

pub fn NumberLine.label(self, speaker: Speaker, threshold: Amount) -> Text {
  if speaker.tree.catalog.subjects[@subject] is :contest(_, rival) {
    return text_of(speaker.value(rival))
  }

  unit = speaker.threshold_unit(@subject, threshold)
  rounded_threshold(speaker.tree.catalog, @subject, threshold, unit)?.label()
    else show_amount(threshold, unit)
}

// What a click or a slide types. It has all its digits, or it could fall on the wrong side.
pub fn NumberLine.typed_for(self, speaker: Speaker, amount: Amount) -> Text {
  show_amount(amount, speaker.threshold_unit(@subject, amount))
}

// What else has to be so, for a lane's amounts to lead to its outcome.
pub fn NumberLine.proviso(self, speaker: Speaker, lane: Lane) -> Phrase {
  cases = speaker.tree.branches[lane.branch].taken.reach.cases
  if cases.size > 1 { return plain("Depending on the other cells") }
  case = cases.first() else return []
  others = case.limits.keys().filter(subject => subject != @subject)
  joined(others.filter_map(subject => requirement(speaker, subject, case.values(subject))), "; ")
}
