// A second, plain spreadsheet, which says what the right answers are. It builds a formula's text
// from its meaning and never reads any. It imports none of the page's code, and has to stay that
// way, or one slip would change both sides of a test.

pub type Held = empty | number(F64) | text(Text) | truth(Bool) | error(Text)
pub type Sheet = Map<Text, Held>

pub type Meaning =
  | fixed(Held)
  | cell(Text)
  | brackets
  | negative
  | percent
  | sign(Text)
  | call(Text)
  // A VLOOKUP of its first part, in the first three rows of these columns.
  | lookup(keys: Text, results: Text, takes_nearest: Bool)

// `starts` says where each of its parts begins in its text.
pub data Term { text: Text, meaning: Meaning, parts: List<Term> = [], starts: List<Int> = [] }

pub fn built(meaning: Meaning, opening: Str, parts: [Term], between: Str, closing: Str) -> Term {
  var text = Text(opening), starts = List<Int>()
  for i, part in parts {
    if i > 0 { text.add(between) }
    starts.push(text.size)
    text.add(part.text)
  }

  Term { text: text + closing, meaning, parts, starts }
}

// What a formula gave, and where in its text each result is that a choice picked on the way. A
// choice that ran out of tests picks the empty stretch at its end. `rows` has where each lookup's
// range starts, and the row that it found, which is 0 for no match.
pub data Answer {
  held: Held,
  picked: List<(Int, Int)>,
  rows: List<(Int, Int)>,
  has_broken_test: Bool,
}

pub fn answer(formula: Term, sheet: Sheet) -> Answer {
  var run = Run { sheet }
  held = run.value(formula, 0)
  Answer {
    held: visible(held),
    picked: run.picked,
    rows: run.rows,
    has_broken_test: run.has_broken_test,
  }
}

type Run {
  sheet: Sheet,
  picked: List<(Int, Int)> = [],
  rows: List<(Int, Int)> = [],
  has_broken_test: Bool = false,
}

fn Run.value(edit self, term: Term, at: Int) -> Held {
  if term.meaning is :call("IF" | "IFS" | "SWITCH") { return @choose(term, at) }
  if term.meaning is :call("IFERROR" | "IFNA") {
    first = @part(term, 0, at)
    is_caught = first is :error(code) and (code == "#N/A" or term.meaning is :call("IFERROR"))
    return if is_caught { @part(term, 1, at) } else { first }
  }

  var values = List<Held>()
  for i in 0..term.parts.size { values.push(@part(term, i, at)) }

  if values.first_where(it => it is :error(_)) is some(error) {
    if term.meaning is :lookup(_, _, _) { @has_broken_test = true }
    return error
  }

  match term.meaning {
    :fixed(held) => held
    :cell(name) => @sheet.get(name) else :empty
    :brackets => values[0]
    :negative => calculated(:number(0.0), "-", values[0])
    :percent => calculated(values[0], "/", :number(100.0))
    :sign(sign) if sign is "+" | "-" | "*" | "/" => calculated(values[0], sign, values[1])
    :sign(sign) => :truth(compares(values[0], sign, values[1]))
    :call("ISBLANK") => :truth(values[0] is :empty)
    :call("ISNUMBER") => :truth(values[0] is :number(_))
    :call("NOT") => :truth((number_in(values[0]) else return :error("#VALUE!")) == 0.0)
    :call(name) => all_or_any(name, values)
    :lookup(keys, results, takes_nearest) => {
      row = row_found(@sheet, keys, values[0], takes_nearest)
      @rows.push((at + term.starts[1], row))
      if row == 0 { :error("#N/A") } else { @sheet.get("{results}{row}") else :empty }
    }
  }
}

fn row_found(sheet: Sheet, column: Str, sought: Held, takes_nearest: Bool) -> Int {
  var found = 0
  for row in 1..=3 {
    key = sheet.get("{column}{row}") else continue
    if not takes_nearest and compares(sought, "=", key) { return row }
    if takes_nearest and sought is :number(_) | :empty and compares(key, "<=", sought) {
      found = row
    }
  }

  found
}

fn Run.part(edit self, term: Term, position: Int, at: Int) -> Held {
  @value(term.parts[position], at + term.starts[position])
}

fn Run.choose(edit self, choice: Term, at: Int) -> Held {
  sought: Held? = if choice.meaning is :call("SWITCH") { @part(choice, 0, at) } else { none }
  var position = if sought is none { 0 } else { 1 }
  while position + 1 < choice.parts.size {
    verdict = as_test(@part(choice, position, at), sought)
    if verdict is :error(_) {
      @has_broken_test = true
      return verdict
    }

    if verdict is :truth(true) { return @pick(choice, position + 1, at) }
    position += 2
  }

  if position < choice.parts.size { return @pick(choice, position, at) }
  @picked.push((at + choice.text.size, at + choice.text.size))
  if choice.meaning is :call("IF") { :truth(false) } else { :error("#N/A") }
}

fn Run.pick(edit self, choice: Term, position: Int, at: Int) -> Held {
  start = at + choice.starts[position]
  @picked.push((start, start + choice.parts[position].text.size))
  @part(choice, position, at)
}

fn as_test(held: Held, sought: Held?) -> Held {
  if sought is some(:error(code)) { return :error(code) }
  if held is :error(_) { return held }
  if sought is some(value) { return :truth(compares(value, "=", held)) }
  :truth((number_in(held) else return :error("#VALUE!")) != 0.0)
}

// AND and OR skip a cell that's empty or holds text.
fn all_or_any(name: Str, values: [Held]) -> Held {
  answers = values.filter(it => it is :number(_) | :truth(_)).map(it => number_in(it) != 0.0)
  if answers.is_empty() { return :error("#VALUE!") }
  :truth(if name == "AND" { not answers.has(false) } else { answers.has(true) })
}

fn number_in(held: Held) -> F64? {
  match held {
    :number(number) => number
    :empty | :truth(false) => 0.0
    :truth(true) => 1.0
    :text(_) | :error(_) => none
  }
}

fn calculated(left: Held, sign: Str, right: Held) -> Held {
  (some(a), some(b)) = (number_in(left), number_in(right)) else return :error("#VALUE!")
  match sign {
    "+" => :number(a + b)
    "-" => :number(a - b)
    "*" => :number(a * b)
    else => if b == 0.0 { :error("#DIV/0!") } else { :number(a / b) }
  }
}

// A sign such as <= passes if it has the character for how the two sides stand.
pub fn compares(left: Held, sign: Str, right: Held) -> Bool {
  sign.contains(sign_between(visible(left), visible(right)))
}

fn sign_between(left: Held, right: Held) -> Text {
  (is_less, is_more) = match (left, right) {
    (:empty, :empty) => (false, false)
    (:empty, _) => return sign_between(nothing_like(right), right)
    (_, :empty) => return sign_between(left, nothing_like(left))
    (:number(a), :number(b)) => (a < b, a > b)
    (:text(a), :text(b)) => (a.lower_ascii() < b.lower_ascii(), a.lower_ascii() > b.lower_ascii())
    (:truth(a), :truth(b)) => (a < b, a > b)
    (:number(_), _) | (_, :truth(_)) => (true, false)
    else => (false, true)
  }

  if is_less { "<" } else if is_more { ">" } else { "=" }
}

fn nothing_like(other: Held) -> Held {
  match other {
    :text(_) => :text("")
    :truth(_) => :truth(false)
    else => :number(0.0)
  }
}

// A number is compared and shown by its first 15 digits, rounded by the 16th.
fn visible(held: Held) -> Held {
  :number(number) = held else return held
  written = number.abs().without_exponent()
  digits = written.replace(".", "")
  first = digits.bytes.find_where(digit => digit != '0') else return :number(0.0)
  sixteen = (digits + "0".repeat(16))[first..first + 16].to_int() else panic("they're digits")
  size = F64.from_decimal((sixteen + 5) / 10, written.cut('.').0.size - first - 15)
  :number(if number < 0.0 { -size } else { size })
}

expect visible(:number(-0.1 - 0.2)) == :number(-0.3)
expect visible(:number(2000.0 / 3.0)) == :number(666.666666666667)
