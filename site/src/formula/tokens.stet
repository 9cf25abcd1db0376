// Cuts a formula's text into tokens.
import unicode

import ./address
import ./functions { is_familiar }
import ./names { apparent_extent }
import ./precision { to_amount }
import ./syntax { Form, Span, Unreadable }

// A `separator` is between a function's arguments, and a `divider` between an array's items.
pub type Kind =
  | operand(Form)
  | function(Text)
  | symbol(Text)
  | open
  | close
  | separator
  | open_array
  | close_array
  | divider

pub data Token { kind: Kind, span: Span }

const digits = ascii_set("0123456789")
const error_letters = ascii_set_where(c => c is 'a'..='z' | 'A'..='Z' | '0'..='9' | '!' | '?' | '$')

const symbols: List<Text> = [
  "<=", ">=", "<>", "<", ">", "=", "+", "-", "*", "/", "^", "&", "%", ":",
]

// Where a spreadsheet puts semicolons between arguments, it writes a half as 0,5. It then puts a
// backslash or a point between an array's columns.
pub fn tokenize(text: Str) -> List<Token> {
  tokens = read_all(text, '.')
  has_decimal_commas =
    tokens.any(token => token.span.of(text) == if token.kind is :divider { "\\" } else { ";" })
  if has_decimal_commas { read_all(text, ',') } else { tokens }
}

// A formula such as B2*0,5 has no semicolon to tell by. Returns none unless all its commas can be
// decimal marks.
pub fn with_decimal_commas(text: Str) -> List<Token>? {
  tokens = read_all(text, ',') catch _ { return none }
  if tokens.any(token => token.kind is :separator) { none } else { tokens }
}

fn read_all(text: Str, decimal_mark: u8) -> List<Token> {
  var reader = Reader { text, decimal_mark }, tokens = List<Token>()

  // Excel shows an array formula in braces, which aren't a part of it.
  if text.trim().starts_with("\{=") and text.trim_end().strip_suffix("}") is some(inside) {
    reader = Reader { text: inside, decimal_mark, at: text.size - text.trim_start().size + 1 }
  }

  loop {
    reader.skip_while(is_space)
    start = reader.at
    if start == reader.text.size {
      if reader.array_start() is some(brace) { fail never_closed(brace) }
      return tokens
    }

    kind = reader.read_token()
    if kind is :operand(:error("#")) and tokens.last() is some(before) {
      reader.refuse_spill(before)
    }

    tokens.push(Token { kind, span: Span { start, end: reader.at } })
  }
}

fn is_space(c: Char) -> Bool { c.is_space() or c is '\u{a0}' | '\u{200b}' }

// `unclosed` says where each bracket and brace is that's still open.
type Reader { text: Str, decimal_mark: u8, at: Int = 0, unclosed: List<Int> = [] }

// Where the array starts that the reader is directly inside, if it's in one.
fn Reader.array_start(self) -> Int? {
  start = try @unclosed.last()
  if @text[start] == '{' { start } else { none }
}

fn Reader.read_token(edit self) -> Kind {
  start = @at
  if @eat("(") or @eat("\{") {
    @unclosed.push(start)
    return if @array_start() is none { :open } else { :open_array }
  }

  if @eat(")") or @eat("}") {
    _ = @unclosed.pop()
    return if @text[start] == ')' { :close } else { :close_array }
  }

  if @sees_divider() {
    @at += 1
    return :divider
  }

  if @eat(",") or @eat(";") { return :separator }
  for symbol in symbols {
    if @eat(symbol) { return :symbol(symbol) }
  }

  match @text[start] {
    '"' => :operand(:text(@read_quoted("\"")))
    '#' => @read_error()
    '0'..='9' | '.' => @read_reference("") else @read_number()
    else => @read_named()
  }
}

fn Reader.read_number(edit self) -> Kind {
  start = @at
  @skip_digits()
  if (@sees(".") and not @sees_divider()) or @text.get(@at) == @decimal_mark {
    @at += 1
    @skip_digits()
  }

  if @eat("E") or @eat("e") {
    _ = @eat("+") or @eat("-")
    @skip_digits()
  }

  written = @text[start..@at]
  if written.replace(",", ".").to_float() is some(number) and to_amount(number) is some(amount) {
    return :operand(:number(amount))
  }

  fail @unreadable(start, "{written} isn't a number that a spreadsheet can hold.")
}

fn Reader.sees_divider(self) -> Bool {
  if @array_start() is none { return false }
  starts_fraction = @decimal_mark == '.' and @text.get(@at + 1) is some('0'..='9')
  @sees(",") or @sees(";") or @sees("\\") or (@sees(".") and not starts_fraction)
}

fn Reader.read_error(edit self) -> Kind {
  start = @at

  // When a sheet is deleted, its ranges are left as #REF!A1:B9.
  is_read = @eat("#N/A") or @eat("#DIV/0!") or (@eat("#REF!") and @read_reference("") is not none)
  if not is_read { @at = @text.bytes.skip(start + 1, error_letters) }
  :operand(:error(@text[start..@at].upper_ascii()))
}

// Takes the token before a # that has just been read.
fn Reader.refuse_spill(self, before: Token) {
  if before.kind is not :operand(:reference(_) | :name(_, _)) { return }
  spill = @text[before.span.start..@at]
  message = "{spill} is a spill, and spills aren't read. Put the range that it fills in its place."
  fail @unreadable(before.span.start, message)
}

// Reads a reference, a function's name, TRUE, FALSE or a defined name.
fn Reader.read_named(edit self) -> Kind {
  start = @at
  sheet = @read_sheet()
  if @sees("#") { return @read_error() }
  if @read_reference(sheet) is some(reference) { return reference }

  word = @read_word().upper_ascii()
  if word.is_empty() { fail @unexpected(start) }
  if @is_called(word) { return :function(function_name(word)) }

  if word is "TRUE" | "FALSE" { return :operand(:truth(word == "TRUE")) }
  name = @text[start..@at]
  :operand(:name(name, apparent_extent(name)))
}

// Whether the word that has just been read starts a call. Only a familiar function may have spaces
// before its bracket, since Rate (B2) has more likely lost a sign.
fn Reader.is_called(self, word: Str) -> Bool {
  if @sees("(") { return true }
  for c in @text[@at..].chars {
    if not is_space(c) { return c == '(' and is_familiar(function_name(word)) }
  }

  false
}

fn function_name(word: Str) -> Text { word.upper_ascii().trim_prefix("_XLFN.") }

// Reads a prefix such as Rates!, 'FY 25'! or Jan:Dec!, if there is one. It takes in the @ that
// Excel puts before some ranges.
fn Reader.read_sheet(edit self) -> Text {
  start = @at
  _ = @eat("@")
  name_start = @at
  first = @read_word()
  if address.parse(first) is none and @eat(":") { _ = @read_word() }
  if first.is_empty() or not @eat("!") { @at = name_start }
  @text[start..@at]
}

// Reads nothing if what comes next only looks like a reference, as the function LOG10 does.
fn Reader.read_reference(edit self, sheet: Str) -> Kind? {
  start = @at
  first = @read_word()
  cell_end = @at
  last = if @eat(":") { @read_word() } else { first }
  for (end, word) in [(@at, last), (cell_end, first)] {
    @at = end
    if @is_called(word) or @sees("!") { continue }
    if address.parse(@text[start..end], sheet: sheet) is some(found) {
      return :operand(:reference(found))
    }
  }

  @at = start
  none
}

// A word can have parts in quotes or brackets, as in Budget[@[Direct costs]].
fn Reader.read_word(edit self) -> Text {
  start = @at
  if @sees("'") { _ = @read_quoted("'") }
  loop {
    @skip_while(c => unicode.is_letter(c) or c.is_digit() or c is '$' | '_' | '.' | '@')
    if not @sees("[") { return @text[start..@at] }
    @skip_brackets()
  }
}

// Inside quotes, a doubled quote stands for a single one.
fn Reader.read_quoted(edit self, quote: Str) -> Text {
  start = @at
  while @eat(quote) {
    length = @text[@at..].bytes.find_bytes(quote) else {
      @at = start + 1
      fail @unreadable(start, "This quotation mark is never closed.")
    }

    @at += length + 1
  }

  @text[start + 1..@at - 1].replace(quote.repeat(2), quote)
}

// In a column's name, an apostrophe makes the next character an ordinary one.
fn Reader.skip_brackets(edit self) {
  var depth = 0, is_escaped = false
  for at in @at..@text.size {
    if @text[at] == '[' and not is_escaped { depth += 1 }
    if @text[at] == ']' and not is_escaped { depth -= 1 }
    is_escaped = @text[at] == '\'' and not is_escaped
    if depth == 0 {
      @at = at + 1
      return
    }
  }

  fail never_closed(@at)
}

fn never_closed(start: Int) -> Unreadable {
  Unreadable { message: "This bracket is never closed.", span: Span { start, end: start + 1 } }
}

fn Reader.unexpected(edit self, start: Int) -> Unreadable {
  if @text[start..@at].ends_with("!") {
    return @unreadable(start, "A cell should come after this sheet's name.")
  }

  found = Text(@text[start..].first_chars(1))
  @at = start + found.size
  if found is "“" | "”" {
    return @unreadable(
      start,
      "An email or a word processor has curled this quotation mark. A formula needs straight ones.",
    )
  }

  @unreadable(start, "A formula can't have {found} here.")
}

fn Reader.unreadable(self, start: Int, message: Str) -> Unreadable {
  Unreadable { message, span: Span { start, end: @at } }
}

fn Reader.sees(self, expected: Str) -> Bool { @text[@at..].starts_with(expected) }

fn Reader.eat(edit self, expected: Str) -> Bool {
  if not @sees(expected) { return false }
  @at += expected.size
  true
}

fn Reader.skip_digits(edit self) { @at = @text.bytes.skip(@at, digits) }

fn Reader.skip_while(edit self, accepts: fn(Char) -> Bool) {
  var rest = @text[@at..], skipped = 0
  while rest.next_char() is some(c) and accepts(c) { skipped = @text.size - @at - rest.size }

  @at += skipped
}
