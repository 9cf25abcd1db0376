// Puts a formula's tests and calculations into English.
import ../formula/address
import ../formula/entry { Unit, show, show_amount }
import ../formula/evaluate { constant_value, is_input, tests_many }
import ../formula/syntax { Expr, Sign }
import ../formula/tables { takes_nearest_row }
import ../logic/value { Amount, Operator, opposite }
import ./arms { is_choice, is_fallback, row_range }
import ./glossary { Glossary, label }
import ./matched { matched_test }
import ./measure { shared_unit }
import ./phrase { Phrase, fill, joined, listed, marked, plain, text_of }
import ./tree { Branch, Tree }
import ./units { lent_unit, unit_of }

pub data Speaker { tree: read Tree, glossary: read Glossary }

// What's said of a branch that no values can take. It's in doubt while that depends on an answer.
pub data Caveat { kind: CaveatKind, words: Text }
pub type CaveatKind = unreachable | shut_off | in_doubt

pub fn part_name(number: Int) -> Text { "Part {address.column_name(number)}" }

pub table relation(operator: Operator, unit: Unit) -> Str {
  :under     | :date => "before"
  :under     | _     => "under"
  :at_most   | :date => "on or before"
  :at_most   | _     => "at most"
  :equal     | _     => ""
  :not_equal | _     => "not"
  :at_least  | :date => "on or after"
  :at_least  | _     => "at least"
  :over      | :date => "after"
  :over      | _     => "over"
}

// The words take in the threshold, and each side of it, just when the formula's sign does.
pub proof fn words_match_the_sign(operator: Operator, unit: Unit) {
  spec words = relation(operator, unit)
  claim operator.symbol.has('=')
    == (words is "" | "at most" | "at least" | "on or before" | "on or after")
  claim operator.symbol.has('<')
    == (words is "not" | "under" | "at most" | "before" | "on or before")
  claim operator.symbol.has('>') == (words is "not" | "over" | "at least" | "after" | "on or after")
}

// Says how the first side compares with the second.
pub fn Speaker.comparison(self, operator: Operator, sides: [Expr]) -> Phrase {
  verb = "is {relation(operator, @unit_among(sides))}"
  fill("_ {verb.trim()} _", @sides(sides))
}

// A whole sentence for a branch, or the start of one if another choice finishes it.
pub fn Speaker.branch(self, branch: Branch, is_first: Bool) -> Phrase {
  opening = match branch.test {
    some(test) if not branch.is_catch_all =>
      fill(if is_first { "If _" } else { "Otherwise, if _" }, [@test(test)])
    else => plain(if is_first { "In every case" } else { "Otherwise" })
  }

  if branch.outcome is none { return opening + plain(":") }
  verb = if is_fallback(branch.result) {
    "the formula doesn't say, so the spreadsheet uses"
  } else {
    "use"
  }

  outcome = @outcome(branch)
  match branch.result.form {
    :pasted(cell) =>
      fill("_, use _, from row {cell.row} of _.", [opening, outcome, @settings([cell.range])])
    :no_match(range) =>
      fill("_, no row of _ matches, which gives _.", [opening, @settings([range]), outcome])
    else => fill("_, {verb} _.", [opening, outcome])
  }
}

pub fn Speaker.outcome(self, branch: Branch) -> Phrase {
  @value(branch.result, unit: @result_unit(branch.result))
}

pub fn Speaker.result_unit(self, result: Expr) -> Unit {
  lent_unit(@glossary, @tree.formula, result.span)
}

pub fn Speaker.threshold_unit(self, subject: Int, threshold: Amount?) -> Unit {
  units.threshold_unit(@glossary, @tree.catalog, subject, threshold)
}

// A sentence for the whole formula, unless that's just a choice.
pub fn Speaker.overall(self) -> Phrase? {
  if is_choice(@tree.formula) { none } else { fill("The result is _.", [@value(@tree.formula)]) }
}

// Says that these names, which the person is asked about, are one cell each.
pub fn Speaker.one_cell_each(self, keys: [Text]) -> Phrase {
  names = keys.map(key => marked(@glossary.name_for(key) else @tree.asked_names[key], :name))
  fill(if keys.size == 1 { "_ is one cell" } else { "_ are one cell each" }, [listed(names, "and")])
}

// Lists these settings and tables by their names.
pub fn Speaker.settings(self, keys: [Text]) -> Phrase {
  listed(keys.map(key => marked(@glossary.name_for(key) else @tree.labels[key], :name)), "and")
}

// The tree, Amounts and the handover note all mark a branch with this.
pub fn Speaker.caveat(self, branch: Branch) -> Caveat? {
  match branch.standing {
    :open => none
    :unreachable([]) => Caveat { kind: :unreachable, words: "Unreachable" }
    :shut_off([]) => Caveat { kind: :shut_off, words: "Not reached with these settings" }
    :unreachable(names) => @doubt("be unreachable", names)
    :shut_off(names) => @doubt("not be reached with these settings", names)
  }
}

fn Speaker.doubt(self, fate: Str, names: [Text]) -> Caveat {
  Caveat { kind: :in_doubt, words: "Would {fate} if {text_of(@one_cell_each(names))}" }
}

// Says that a test gives this answer.
pub fn Speaker.test(self, test: Expr, answer: Bool = true) -> Phrase {
  if matched_test(test) is some((side, wanted)) {
    return @test(test.operands[side], answer: answer == wanted)
  }

  verb = if answer { "is" } else { "is not" }
  match (test.form, test.operands) {
    (:comparison(operator), _) =>
      @comparison(if answer { operator } else { opposite(operator) }, test.operands)
    (:call("NOT"), [inner]) => @test(inner, answer: not answer)
    (:call("AND"), tests) => @tests(tests, answer, needs_all: answer)
    (:call("OR"), tests) => @tests(tests, answer, needs_all: not answer)
    (:call("ISBLANK"), [inner]) => fill("_ {verb} an empty cell", [@term(inner)])
    (:call("ISNUMBER") | :is_amount, [inner]) => fill("_ {verb} a number", [@term(inner)])
    (:call("ISTEXT"), [inner]) => fill("_ {verb} text", [@term(inner)])
    (:call("ISERROR"), [inner]) => fill("_ {verb} an error", [@term(inner)])
    else => fill("_ {verb} true", [@term(test)])
  }
}

// Says that all of the tests give this answer, or that one of them does.
fn Speaker.tests(self, tests: [Expr], answer: Bool, needs_all: Bool) -> Phrase {
  how_many = if needs_all { "for all of them" } else { "for at least one of them" }
  is_row = row_range(tests[0]) is not none
  said = tests.map(test => {
    is_compound = test.has(inner => inner.form is :call("AND" | "OR"))
    phrase = fill(if is_compound { "(_)" } else { "_" }, [@test(test, answer: answer)])
    if is_row or not tests_many(test, if_unanswered: true) { return phrase }
    phrase + plain(if tests_many(test) { " ({how_many})" } else { " ({how_many}, if several)" })
  })

  joined(said, if needs_all { " and " } else { " or " })
}

// The two sides of a comparison.
pub fn Speaker.sides(self, sides: [Expr]) -> List<Phrase> {
  unit = @unit_among(sides)
  sides.map(side => if side.form is :comparison(_) {
    @term(side)
  } else {
    @value(side, unit: unit)
  })
}

pub fn Speaker.unit_among(self, exprs: [Expr], otherwise: Unit = :plain) -> Unit {
  shared_unit(exprs.map(expr => unit_of(@glossary, expr)) + [otherwise])
}

// `unit` is for any bare number that the expression adds up or gives.
pub fn Speaker.value(self, expr: Expr, unit: Unit = :plain) -> Phrase {
  if @short_name(expr) is some(name) { return name }
  match expr.form {
    :number(amount) => marked(show_amount(amount, unit), :figure)
    :omitted => marked(show_amount(0.0, unit), :figure)
    :text(text) => marked(show(:text(text), unit), :figure)
    :truth(truth) => marked(show(:truth(truth), unit), :figure)
    :error(code) => fill("the error _", [marked(code, :figure)])
    :pasted(cell) => match cell.error {
      some(code) => fill("the error _", [marked(code, :figure)])
      none => marked(show(cell.entry.value, cell.entry.unit), :figure)
    }
    :no_match(_) => fill("the error _", [marked("#N/A", :figure)])
    :taken => @value(expr.operands[0], unit: unit)
    :array(_) => @array(expr)
    :reference(_) | :name(_, _) => marked(label(expr, @tree.source), :name)
    :negative => marked("-", :figure) + @term(expr.operands[0], unit: unit.for_steps())
    :percent => @term(expr.operands[0]) + marked("%", :figure)
    :arithmetic(sign) => @arithmetic(sign, expr.operands[0], expr.operands[1], unit)
    :comparison(_) | :is_amount | :call("AND" | "OR" | "NOT") => fill("whether _", [@test(expr)])
    :call(name) => @call(name, expr.operands, unit)
  }
}

fn Speaker.array(self, array: Expr) -> Phrase {
  if array.has(it => is_input(it) or is_choice(it)) {
    return @of_several("the list", array.operands, :plain)
  }

  marked(array.span.of(@tree.source), :figure)
}

// A name or a date that stands for a whole expression.
fn Speaker.short_name(self, expr: Expr) -> Phrase? {
  if expr.form is :call("DATE") and constant_value(expr) is some(date) {
    return marked(show(date, :date), :figure)
  }

  if @tree.settings().held_by(expr) is some(value) {
    name = @glossary.name(expr) else label(expr, @tree.source)
    return marked("{name} ({show(value, unit_of(@glossary, expr))})", :name)
  }

  if is_input(expr) or expr.operands.is_empty() { return marked(try @glossary.name(expr), :name) }
  part = part_name(try @tree.choices.first_where(choice => choice.span == expr.span)?.part)
  name = if expr.table is none { none } else { @glossary.name(expr) }
  marked(name.map(it => "{it} ({part})") else part, :part)
}

// A value inside a longer phrase, with brackets unless it's clear where it ends.
fn Speaker.term(self, expr: Expr, unit: Unit = :plain) -> Phrase {
  said = @value(expr, unit: unit)
  if said.size == 1 or expr.form is :negative | :percent { said } else { fill("(_)", [said]) }
}

fn Speaker.arithmetic(self, sign: Sign, left: Expr, right: Expr, outer: Unit) -> Phrase {
  if sign is :multiply {
    if as_rate(right) is some(rate) { return fill("_ of _", [rate, @term(left, unit: outer)]) }
    if as_rate(left) is some(rate) { return fill("_ of _", [rate, @term(right, unit: outer)]) }
  }

  unit = if sign is :add | :subtract {
    @unit_among([left, right], otherwise: outer).for_steps()
  } else {
    Unit.plain
  }

  runs_on = left.form is :arithmetic(earlier) and earlier.rank == sign.rank
  start = if runs_on { @value(left, unit: unit) } else { @term(left, unit: unit) }
  start + plain(" {sign.words} ") + @term(right, unit: unit)
}

// Multiplying by 0.15 reads better as taking 15%.
fn as_rate(factor: Expr) -> Phrase? {
  if factor.form is not (:number(_) | :percent) { return none }
  :number(amount) = try constant_value(factor) else return none
  if 0.0 < amount < 1.0 { marked(show_amount(amount, :percent), :figure) } else { none }
}

fn Speaker.call(self, name: Str, arguments: [Expr], unit: Unit) -> Phrase {
  match (name, arguments) {
    ("SUM", [_, ..]) => @of_several("the total", arguments, unit)
    ("AVERAGE", [_, ..]) => @of_several("the average", arguments, unit)
    ("MIN", [_, _]) => @of_several("the smaller", arguments, unit)
    ("MAX", [a, b]) =>
      @excess(a, b, unit) else @excess(b, a, unit) else @of_several("the larger", arguments, unit)
    ("MIN", [_, ..]) => @of_several("the smallest", arguments, unit)
    ("MAX", [_, ..]) => @of_several("the largest", arguments, unit)
    ("ROUND", [amount, places]) => @rounding(amount, "rounded", places, unit)
    ("ROUNDUP", [amount, places]) => @rounding(amount, "rounded up", places, unit)
    ("ROUNDDOWN", [amount, places]) => @rounding(amount, "rounded down", places, unit)
    ("ABS", [amount]) => fill("_ without its sign", [@term(amount, unit: unit)])
    ("TODAY", []) => plain("today's date")
    ("IFERROR", [risky, backup]) =>
      fill("_, or _ if that's an error", [@value(risky, unit: unit), @term(backup, unit: unit)])
    ("VLOOKUP", [sought, range, column, ..])
        if takes_nearest_row(arguments) is some(is_nearest) => {
      row = if is_nearest { "the last row that isn't past _" } else { "the row for _" }
      fill("column _ of _, in {row}", [@term(column), @term(range), @term(sought)])
    }
    else => plain("{name}(") + joined(arguments.map(it => @term(it)), ", ") + plain(")")
  }
}

// MAX(x-y,0) is how a formula says "the part of x over y".
fn Speaker.excess(self, difference: Expr, floor: Expr, outer: Unit) -> Phrase? {
  if floor.form != :number(0.0) or difference.form != :arithmetic(:subtract) { return none }
  unit = @unit_among(difference.operands, otherwise: outer)
  fill("any part of _ over _", difference.operands.map(it => @term(it, unit: unit)))
}

fn Speaker.of_several(self, what: Str, arguments: [Expr], outer: Unit) -> Phrase {
  unit = @unit_among(arguments, otherwise: outer)
  fill("{what} of _", [listed(arguments.map(it => @term(it, unit: unit)), "and")])
}

fn Speaker.rounding(self, amount: Expr, verb: Str, places: Expr, unit: Unit) -> Phrase {
  precision = match places.form {
    :number(count) if count == 0.0 => plain("a whole number")
    :number(count) if count == 1.0 => plain("1 place")
    :number(count) => plain("{count} places")
    else => fill("_ places", [@term(places)])
  }

  fill("_, {verb} to _", [@value(amount, unit: unit), precision])
}
