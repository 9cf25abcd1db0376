// Works out a formula for the values that someone is trying.
import ../logic/value { Value }
import ./functions
import ./operations { Stop, as_number, as_truth, calculate, compare, number, tidied }
import ./spelling { standard_spelling }
import ./syntax { Expr, is_guard_name }
import ./tables { TableCell }

// The values and errors are kept by their inputs' standard spellings.
pub data Trial { values: Map<Text, Value> = Map(), errors: Map<Text, Text> = Map() }

// An input's value has to come from the person. The page can't see their sheet, so a lookup or a
// sum of a range is one too, unless they've pasted the lookup's table.
pub fn is_input(expr: Expr) -> Bool {
  :call(name) = expr.form else return is_cell(expr)
  if name is "IF" | "IFS" | "SWITCH" or expr.table is not none { return false }
  if name is "ISNA" | "ISERROR" and expr.operands is [tested] { return tested.table is none }
  if expr.is_guard() { return expr.operands.size != 2 }
  if name is "AND" | "OR" { return expr.operands.any(it => tests_many(it)) }
  not functions.can_apply(name, expr.operands.size) or expr.operands.any(it => is_spread(it))
}

// Whether someone typed it, in the formula, in a table or as a value to try, so that it wasn't
// worked out.
pub fn is_typed(expr: Expr) -> Bool {
  is_input(expr)
    or expr.pasted_range() is not none
    or not expr.has(it => it.form is not (:number(_) | :negative | :percent))
}

pub fn is_cell(expr: Expr) -> Bool {
  expr.form is (:name(_, _) | :reference(_)) and not is_spread(expr)
}

// Whether it stands for many values at once, as B2:B9 and B2:B9>5 do. ABS(B2:B9) doesn't count,
// since it's an input, which is given one value to try.
pub fn is_spread(expr: Expr) -> Bool {
  match expr.form {
    :array(_) | :arithmetic(:through) => true
    :reference(reference) => reference.last is not none
    :name(_, extent) => extent is :several
    :call(name) if name is not ("IF" | "NOT" | "ISBLANK" | "ISNUMBER" | "ISTEXT" | "ISERROR") =>
      false
    else => expr.operands.any(operand => is_spread(operand))
  }
}

// Whether AND or OR would put this test to each of many values in the person's sheet.
pub fn tests_many(test: Expr, if_unanswered: Bool = false) -> Bool {
  if test.form is :name(_, :unanswered) { return if_unanswered }
  if test.form is :name(_, _) | :reference(_) | :array(_) | :arithmetic(:through) {
    return is_spread(test)
  }

  for position, operand in test.operands {
    if test.form is :call(name) and not functions.works_on_each(name, position) { continue }
    if tests_many(operand, if_unanswered: if_unanswered) { return true }
  }

  false
}

pub fn Trial.value(self, expr: Expr) -> Value fails Stop { tidied(@unrounded(expr)) }

fn Trial.unrounded(self, expr: Expr) -> Value fails Stop {
  if is_input(expr) {
    key = standard_spelling(expr)
    if @values.get(key) is some(given) { return given }
    if @errors.get(key) is some(code) { fail Stop.error(code) }
    if is_cell(expr) { return :blank }

    // OR(ABS(B2:B9)>5) can still be worked out from a value for ABS(B2:B9).
    if expr.form is not :call("AND" | "OR") { fail Stop.unknown }
  }

  operands = expr.operands
  if expr.table is some(table) {
    found = table.find(@value(operands[0])) else fail Stop.error("#N/A")
    return held_in(table.rows[found].result)
  }

  match expr.form {
    :number(amount) => :number(amount)
    :text(text) => :text(text)
    :truth(truth) => :truth(truth)
    :omitted => :number(0.0)
    :error(code) => fail Stop.error(code)
    :array(_) | :reference(_) | :name(_, _) => fail Stop.unknown
    :negative => number(-as_number(@unrounded(operands[0])))
    :percent => number(as_number(@unrounded(operands[0])) / 100.0)
    :arithmetic(sign) => calculate(@unrounded(operands[0]), sign, @unrounded(operands[1]))
    :comparison(operator) => :truth(compare(@value(operands[0]), operator, @value(operands[1])))
    :call(name) => @call(name, operands)
    :pasted(cell) => held_in(cell)
    :taken => @unrounded(operands[0])
    :no_match(_) => fail Stop.error("#N/A")
    :is_amount => :truth(@value(operands[0]) is :number(_) | :blank)
  }
}

fn held_in(cell: TableCell) -> Value fails Stop {
  if cell.error is some(code) { fail Stop.error(code) }
  cell.entry.value
}

pub fn Trial.passes(self, test: Expr) -> Bool fails Stop { as_truth(@unrounded(test)) }

fn Trial.call(self, name: Str, arguments: [Expr]) -> Value fails Stop {
  match name {
    "IF" => @first_match(arguments, test => @passes(test)) else :truth(false)
    "IFS" => @first_match(arguments, test => @passes(test)) else fail Stop.error("#N/A")
    "SWITCH" => {
      chosen = @value(arguments[0])
      found = @first_match(arguments[1..], option => compare(chosen, :equal, @value(option)))
      found else fail Stop.error("#N/A")
    }
    _ if is_guard_name(name) => @unrounded(arguments[0]) catch stop {
      if not catches(name, stop) { fail stop }
      @unrounded(arguments[1])
    }
    "ISBLANK" | "ISNUMBER" | "ISTEXT" => @apply(name, arguments) catch stop {
      if stop is :unknown { fail stop }
      :truth(false)
    }
    "ISNA" | "ISERROR" => {
      _ = @unrounded(arguments[0]) catch stop {
        :error(code) = stop else fail stop
        return :truth(name == "ISERROR" or code == "#N/A")
      }

      :truth(false)
    }
    else => @apply(name, arguments)
  }
}

fn catches(function: Str, stop: Stop) -> Bool {
  stop is :error(code) and (function == "IFERROR" or code == "#N/A")
}

// Whether an IFERROR or an IFNA goes on to its second part.
pub fn Trial.needs_backup(self, guard: Expr) -> Bool {
  _ = @unrounded(guard.operands[0]) catch stop {
    return guard.form is :call(name) and catches(name, stop)
  }

  false
}

// The arguments are tests and results in pairs. One that's left over is the result if none passes.
fn Trial.first_match(self, pairs: [Expr], passes: fn(Expr) -> Bool fails Stop) -> Value?
    fails Stop {
  for pair in pairs.chunks(2) {
    if pair.size == 1 or passes(pair[0]) { return @unrounded(pair[pair.size - 1]) }
  }

  none
}

fn Trial.apply(self, name: Str, arguments: [Expr]) -> Value fails Stop {
  var values = List<Value>()
  for argument in arguments {
    value = @unrounded(argument)
    counts = value is :number(_) or (value is :truth(_) and name is "AND" | "OR")
    if counts or not (functions.is_aggregate(name) and is_cell(argument)) { values.push(value) }
  }

  functions.apply(name, values)
}

// The value of something that reads no cells, such as -5, 10% or DATE(2024,7,1).
pub fn constant_value(expr: Expr) -> Value? {
  if expr.has(inner => is_input(inner) or inner.pasted_range() is not none) { return none }
  Trial {}.value(expr) catch _ { return none }
}

// The answer of a test that reads no cells, such as FALSE() or 1.
pub fn fixed_answer(test: Expr) -> Bool? {
  as_truth(try constant_value(test)) catch _ { return none }
}
