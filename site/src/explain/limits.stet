// Says which values lead to a branch, as in "Cost is over $25,000 and at most $100,000".
import ../formula/entry { show, show_amount }
import ../logic/cases { Case }
import ../logic/interval { Interval }
import ../logic/value { Operator, Value }
import ../logic/value_set { ValueSet }
import ./english { Speaker, relation }
import ./phrase { Phrase, fill, joined, listed, marked, plain }
import ./thresholds { rounded_threshold }
import ./tree { Branch }

// Each item is one way to get there, and lists all that has to be so.
pub fn ways_to(speaker: Speaker, branch: Branch) -> List<List<Phrase>> {
  branch.taken.reach.cases.map(case => requirements(speaker, case))
}

fn requirements(speaker: Speaker, case: Case) -> List<Phrase> {
  case.limits.keys().filter_map(subject => requirement(speaker, subject, case.values(subject)))
}

// Returns none if the values rule nothing out.
pub fn requirement(speaker: Speaker, subject: Int, values: ValueSet) -> Phrase? {
  match speaker.tree.catalog.subjects[subject] {
    :value(_) =>
      fill("_ is _", [subject_name(speaker, subject), try describe(speaker, subject, values)])
    :contest(first, second) => {
      operator = try Operator.all.first_where(
        it => [-1.0, 0.0, 1.0].all(sign => it.accepts(sign, 0.0) == values.has(:number(sign)))
      )
      speaker.comparison(operator, [first, second])
    }
    :question(test, _) => {
      may_pass = values.has(:truth(true))
      if may_pass and values.has(:truth(false)) {
        none
      } else {
        speaker.test(test, answer: may_pass)
      }
    }
  }
}

pub fn subject_name(speaker: Speaker, subject: Int) -> Phrase {
  speaker.value(speaker.tree.catalog.subjects[subject].expr())
}

// Values that the formula never asks about go unsaid, unless they're all that's left. Nobody needs
// telling that "over 5" lets in any text too.
fn describe(speaker: Speaker, subject: Int, values: ValueSet) -> Phrase? {
  named = said_values(named_values(speaker, subject), values)
  intervals = values.intervals()
  if intervals == [Interval {}] {
    ruled_out = named.filter(it => not values.has(it.value)).map(it => it.phrase)
    return if ruled_out.is_empty() { none } else { fill("not _", [listed(ruled_out, "or")]) }
  }

  var options = intervals.map(interval => describe_interval(speaker, subject, interval))
    + named.filter(it => values.has(it.value)).map(it => it.phrase)
  if options.is_empty() {
    return plain(if values.has(:blank) { "an empty cell" } else { "not a number" })
  }

  // A lookup of an amount does ask about text.
  if values.pieces.any(it => it is :text_except(_))
      and speaker.tree.catalog.checks_on(subject).has(:is_amount) {
    options.push(plain("not a number"))
  }

  if intervals.is_empty() { listed(options, "or") } else { joined(options, ", or ") }
}

fn describe_interval(speaker: Speaker, subject: Int, interval: Interval) -> Phrase {
  said = interval.limits().map(((operator, amount)) => {
    unit = speaker.threshold_unit(subject, amount)
    words = if operator is :equal { "exactly" } else { relation(operator, unit) }
    rounded = rounded_threshold(speaker.tree.catalog, subject, amount, unit)
    fill("{words} _", [marked(rounded?.in_words() else show_amount(amount, unit), :figure)])
  })

  joined(said, " and ")
}

// A value other than a number that the formula looks for. `spelled` has its capitals as written.
pub data NamedValue { value: Value, spelled: Value }

data SaidValue { value: Value, phrase: Phrase }

// "Blank" means both an empty cell and empty text, so it won't do where those go different ways.
fn said_values(named: [NamedValue], values: ValueSet) -> List<SaidValue> {
  said = named.map(it => SaidValue {
    value: it.value,
    phrase: marked(show(it.spelled, :plain), :figure),
  })

  if values.has(:blank) == values.has(:text("")) or not named.any(it => it.value == :text("")) {
    return said
  }

  said.filter(it => it.value != :blank and it.value != :text("")) + [
    SaidValue { value: :blank, phrase: marked(show(:blank, :plain), :figure) },
    SaidValue { value: :text(""), phrase: marked("empty text (“”)", :figure) },
  ]
}

pub fn named_values(speaker: Speaker, subject: Int) -> List<NamedValue> {
  var named = List<NamedValue>()
  for written in speaker.tree.catalog.written {
    if written.comparison.subject != subject { continue }
    value: Value = match written.comparison.check {
      :amount(_, _) | :is_amount | :fixed(_) => continue
      :is_text(text) => :text(text)
      :is_truth(truth) => :truth(truth)
      :is_blank => :blank
    }

    spelled = written.expr.operands
        .filter_map(side => speaker.tree.settings().value_of(side))
        .first()
      else value
    if not named.any(it => it.value == value) { named.push(NamedValue { value, spelled }) }
  }

  named
}
