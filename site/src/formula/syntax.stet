// A formula, once it has been read.
import ../logic/value { Amount, Operator }
import ./names { Extent }
import ./reference { Reference }
import ./tables { Table, TableCell }

// Where something is in the formula's text, in bytes.
pub data Span { start: Int, end: Int }

pub fn Span.contains(self, other: Span) -> Bool { @start <= other.start and other.end <= @end }

pub fn Span.of(self, source: Str) -> Str { source[@start..@end] }

pub data Unreadable { message: Text, span: Span }

// A sign with a higher rank binds more tightly. Comparisons are looser than all of these.
pub table Sign | symbol: Str | rank: Int | words: Str {
  join         | "&"         | 1         | "followed by"
  add          | "+"         | 2         | "plus"
  subtract     | "-"         | 2         | "minus"
  multiply     | "*"         | 3         | "times"
  divide       | "/"         | 3         | "divided by"
  power        | "^"         | 4         | "to the power of"
  through      | ":"         | 5         | "through"
}

pub type Form =
  | number(Amount)
  | text(Text)
  | truth(Bool)
  | error(Text)
  // A list in braces. Its items are its operands, and these are the marks between them.
  | array(dividers: List<Text>)
  // An argument that's left empty, as in IF(B2,,1).
  | omitted
  | reference(Reference)
  // A defined name, or a table's column.
  | name(Text, Extent)
  | negative
  | percent
  | arithmetic(Sign)
  | comparison(Operator)
  | call(Text)
  // The rest are never written. A lookup's branches are made of the first three.
  | pasted(TableCell)
  | no_match(range: Text)
  // Whether its operand is a number, or an empty cell, which counts as 0.
  | is_amount
  // A choice that's been cut down to the outcome that it takes, which is its only operand.
  | taken

// A VLOOKUP has a `table` if it uses one that's been pasted.
pub data Expr { form: Form, span: Span, operands: List<Expr> = [], table: Frozen<Table>? = none }

// The range whose pasted table it looks in, or is a cell of.
pub fn Expr.pasted_range(self) -> Text? {
  if @form is :pasted(cell) { cell.range } else { @table?.range }
}

// An IFERROR or an IFNA guards against an error in its first part. Its second is the backup.
pub fn Expr.is_guard(self) -> Bool { @form is :call(name) and is_guard_name(name) }

pub fn is_guard_name(function: Str) -> Bool { function is "IFERROR" | "IFNA" }

pub const backup_position = 1

pub fn Expr.has_backup_at(self, position: Int) -> Bool {
  position == backup_position and @is_guard()
}

pub fn Expr.picks_extreme(self) -> Bool { @form is :call("MIN" | "MAX") }

// Inside these, a name can stand for something else than it does outside.
pub fn Expr.has_variables(self) -> Bool { @form is :call("LET" | "LAMBDA") }

// What's written at this place inside it.
pub fn Expr.part_at(self, span: Span) -> read Expr {
  if @span == span { return self }
  inner = @operands.find_where(it => it.span.contains(span)) else panic("the place is inside it")
  @operands[inner].part_at(span)
}

// Whether it, or anything inside it, passes the test.
pub fn Expr.has(self, test: fn(Expr) -> Bool) -> Bool {
  if test(self) { return true }
  for operand in @operands {
    if operand.has(test) { return true }
  }

  false
}
