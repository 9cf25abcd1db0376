// Finds the numbers that are typed into a formula, where nobody who reads the sheet can see them.
import fields

import ../formula/entry { Unit, read_unformatted, show_amount, show_rounded }
import ../formula/evaluate { constant_value, is_typed }
import ../formula/syntax { Expr, Span }
import ../logic/value { Amount }
import ./arms { is_choice }
import ./english { Speaker }
import ./phrase { text_of }
import ./units { unit_of }

// One number, with each different job that it does.
pub data Constant { amount: F64, shown: Text, jobs: List<Text> = [], spans: List<Span> = [] }
pub Constant is fields.Fields

// They're in order of size.
pub fn constants(speaker: Speaker) -> List<Constant> {
  var found = Map<u64, Constant>()
  formula = speaker.tree.formula
  if typed_amount(formula) is some(amount) {
    shown = show_amount(amount, unit_of(speaker.glossary, formula))
    note(edit found, amount, shown, "Fixed result", formula.span)
  } else {
    collect(edit found, speaker, formula)
  }

  found.values().sorted_by(constant => constant.amount.ordered_bits())
}

fn collect(edit found: Map<u64, Constant>, speaker: Speaker, parent: Expr) {
  for position, operand in parent.operands {
    if parent.form is :call(name)
        and takes_conditions(name)
        and quoted_threshold(operand) is some((threshold, unit)) {
      note(edit found, threshold, show_amount(threshold, unit), "Given to {name}", operand.span)
    }

    amount = typed_amount(operand) else {
      collect(edit found, speaker, operand)
      continue
    }

    if is_machinery(parent, position, amount) { continue }
    (job, unit) = job_of(speaker, parent, position, amount)
    shown = figure(speaker, operand, amount, unit)
    note(edit found, amount, shown, job, operand.span)
  }
}

// -(100/3) counts as one constant, though nobody wrote its digits.
fn figure(speaker: Speaker, constant: Expr, amount: Amount, outer: Unit) -> Text {
  unit = speaker.unit_among([constant], otherwise: outer)
  if not is_typed(constant)
      and show_rounded(amount, unit) is some(cents)
      and not speaker.tree.formula.has(it => is_typed(it) and typed_amount(it) == amount) {
    return "{cents} (rounded)"
  }

  show_amount(amount, unit)
}

fn note(edit found: Map<u64, Constant>, amount: Amount, shown: Str, job: Str, span: Span) {
  edit constant = found.get_or_insert(amount.bits(), Constant { amount, shown })
  constant.spans.push(span)
  if not constant.jobs.has(job) { constant.jobs.push(job) }
}

fn takes_conditions(function: Str) -> Bool {
  function.trim_suffix("S") is "COUNTIF" | "SUMIF" | "AVERAGEIF" | "MINIF" | "MAXIF"
}

// The amount in a condition such as ">=25000", unless it's 0.
fn quoted_threshold(condition: Expr) -> (Amount, Unit)? {
  :text(text) = condition.form else return none
  entry = read_unformatted(text.trim_prefix("<").trim_prefix(">").trim_prefix("="))
  if entry.value is :number(amount) and amount != 0.0 { (amount, entry.unit) } else { none }
}

fn typed_amount(expr: Expr) -> Amount? {
  if expr.form is not (:number(_) | :negative | :percent | :call("DATE")) { return none }
  if constant_value(expr) is some(:number(amount)) { amount } else { none }
}

// Some numbers only make a calculation work, and aren't anyone's policy.
fn is_machinery(parent: Expr, position: Int, amount: Amount) -> Bool {
  amount == 0.0 or match parent.form {
    :arithmetic(_) => amount.abs() == 1.0
    :call("ROUND" | "ROUNDUP" | "ROUNDDOWN") => position == 1
    :call("VLOOKUP" | "HLOOKUP" | "MATCH") => position >= 2
    else => false
  }
}

fn job_of(speaker: Speaker, parent: Expr, position: Int, amount: Amount) -> (Text, Unit) {
  if is_choice(parent) and parent.table is none { return job_in_choice(speaker, parent, position) }

  other: read Expr? = parent.operands.get(if position == 0 { 1 } else { 0 })
  partner = if other is some(expr) { short_name(speaker, expr) } else { "a calculation" }
  unit = speaker.unit_among(parent.operands)
  match parent.form {
    :comparison(_) => ("Threshold for {partner}", unit)
    :arithmetic(:multiply) if 0.0 < amount < 1.0 => ("Rate on {partner}", :percent)
    :arithmetic(:multiply) => ("Multiplies {partner}", :plain)
    :arithmetic(:divide) if position == 1 => ("Divides {partner}", :plain)
    :arithmetic(:add) => ("Added to {partner}", unit.for_steps())
    :arithmetic(:subtract) if position == 1 => ("Taken off {partner}", unit.for_steps())
    :array(_) => ("In a list", :plain)
    :call("MIN") => ("Cap on {partner}", unit)
    :call("MAX") => ("Minimum for {partner}", unit)
    :call(name) => ("Given to {name}", :plain)
    else => ("Part of a calculation", :plain)
  }
}

fn job_in_choice(speaker: Speaker, choice: Expr, position: Int) -> (Text, Unit) {
  if choice.form is :call("SWITCH") and position % 2 == 1 and position + 1 < choice.operands.size {
    chosen = choice.operands[0]
    return ("Matched with {short_name(speaker, chosen)}", unit_of(speaker.glossary, chosen))
  }

  ("Fixed result", speaker.result_unit(choice.operands[position]))
}

fn short_name(speaker: Speaker, expr: Expr) -> Text {
  said = speaker.value(expr)
  if said.size <= 3 { text_of(said) } else { "a calculation" }
}
