// Reads a formula, with Excel's order of operations.
import ../logic/value { Operator }
import ./entry { marks_thousands }
import ./syntax { Expr, Form, Sign, Span, Unreadable }
import ./tokens { Kind, Token, tokenize, with_decimal_commas }

// This is Excel's own limit.
pub const max_characters = 8192

// Each sign in a run such as A1+A2+A3 adds a level, and a browser's stack can't hold thousands.
const max_levels = 500

pub fn parse(text: Str) -> Expr fails Unreadable {
  if text.char_count() > max_characters {
    message = "A formula can't be longer than {max_characters.with_commas()} characters."
    fail Unreadable { message, span: Span { start: 0, end: text.size } }
  }

  read_tokens(text, tokenize(text)) catch problem {
    found = with_decimal_commas(text) else fail problem
    formula = read_tokens(text, found) catch _ { fail problem }
    for token in found { refuse_thousands(text, token) }

    formula
  }
}

// With no semicolon to tell by, 25,000 may be someone's way of typing 25000.
fn refuse_thousands(text: Str, token: Token) fails Unreadable {
  written = token.span.of(text)
  if token.kind is :operand(:number(_)) and marks_thousands(written) {
    (large, small) = (written.replace(",", ""), written.replace(",", "."))
    message = "This comma could mark thousands or a fraction. Write {large} or {small}."
    fail Unreadable { message, span: token.span }
  }
}

fn read_tokens(text: Str, take found: List<Token>) -> Expr fails Unreadable {
  var parser = Parser { text, tokens: found }
  parser.read_formula() catch TooDeep(_) {
    fail Unreadable {
      message: "This is nested more deeply than a spreadsheet allows.",
      span: Span { start: 0, end: text.size },
    }
  }
}

type Parser { text: Str, tokens: List<Token>, at: Int = 0 }

fn Parser.read_formula(edit self) -> Expr {
  _ = @eat(:symbol("="))
  formula = @read_expression(0)
  if @at < @tokens.size { fail @out_of_place() }
  if is_deeper_than(formula, max_levels) {
    message =
      "The page can't follow more than {max_levels} terms in a row. Try a part of the formula."
    fail Unreadable { message, span: formula.span }
  }

  formula
}

fn is_deeper_than(expr: Expr, levels: Int) -> Bool {
  levels == 0 or expr.operands.any(operand => is_deeper_than(operand, levels - 1))
}

// Reads operands, for as long as the signs between them have at least this rank.
fn Parser.read_expression(edit self, least_rank: Int) -> Expr {
  // Excel allows 64 levels of functions, and each level may have signs and brackets of its own.
  max_depth 256

  start = @at
  var left = @read_signed()
  while @eat(:symbol("%")) { left = @built(start, :percent, [left]) }

  while @next_operator() is some((form, rank)) and rank >= least_rank {
    @at += 1
    right = @read_expression(rank + 1)
    left = @built(start, form, [left, right])
  }

  left
}

fn Parser.next_operator(self) -> (Form, Int)? {
  :symbol(symbol) = (try @tokens.get(@at)).kind else return none
  if Sign.all.first_where(it => it.symbol == symbol) is some(sign) {
    return (:arithmetic(sign), sign.rank)
  }

  (:comparison(try Operator.all.first_where(it => it.symbol == symbol)), 0)
}

// In a spreadsheet, a minus sign binds more tightly than a power does, so -2^2 is 4.
fn Parser.read_signed(edit self) -> Expr {
  max_depth 256

  start = @at
  if @eat(:symbol("+")) { return @read_signed() }
  if not @eat(:symbol("-")) { return @read_operand() }
  operand = @read_signed()
  @built(start, :negative, [operand])
}

fn Parser.read_operand(edit self) -> Expr {
  start = @at
  token = copy @tokens.get(start) else fail @cut_short()
  @at += 1
  match token.kind {
    :operand(form) => @built(start, form, [])
    :function(name) => {
      arguments = @read_arguments()
      if wrong_count(name, arguments.size) is some(message) {
        fail Unreadable { message, span: token.span }
      }

      @built(start, :call(name), arguments)
    }
    :open => {
      inner = @read_expression(0)
      @close(start)
      inner
    }
    :open_array => @read_array(start)
    :symbol(_) | :close | :separator | :close_array | :divider => fail Unreadable {
      message: "Something is missing before this {token.span.of(@text)} sign.",
      span: token.span,
    }
  }
}

fn Parser.read_array(edit self, open: Int) -> Expr {
  var items = List<Expr>(), dividers = List<Text>()
  loop {
    items.push(@omitted_argument() else @read_expression(0))
    if not @eat(:divider) { break }
    dividers.push(@tokens[@at - 1].span.of(@text))
  }

  @close(open, closer: :close_array)
  @built(open, :array(dividers), items)
}

fn Parser.read_arguments(edit self) -> List<Expr> {
  open = @at
  @at += 1
  var arguments = List<Expr>()
  if @eat(:close) { return arguments }
  loop {
    arguments.push(@omitted_argument() else @read_expression(0))
    if not @eat(:separator) { break }
  }

  @close(open)
  arguments
}

fn Parser.omitted_argument(self) -> Expr? {
  next = try @tokens.get(@at)
  if next.kind is not (:separator | :close | :divider | :close_array) { return none }
  Expr { form: :omitted, span: Span { start: next.span.start, end: next.span.start } }
}

// Only the functions that shape the decision tree have their arguments counted.
fn wrong_count(name: Str, count: Int) -> Text? {
  wanted = match name {
    "IF" if count is not (2 | 3) => "a test and then one or two results"
    "IFS" if count == 0 or count % 2 == 1 => "tests and results in pairs"
    "SWITCH" if count < 3 => "a value, and then matches and results in pairs"
    "AND" | "OR" if count == 0 => "at least one test"
    "NOT" if count != 1 => "just one test"
    else => return none
  }

  "{name} takes {wanted}, but this one has {count.with_noun("part", "parts")}."
}

fn Parser.close(edit self, open: Int, closer: Kind = :close) {
  if @eat(closer) { return }
  if @at < @tokens.size { fail @out_of_place() }
  fail Unreadable {
    message: "This bracket is never closed. Was the whole formula copied?",
    span: @tokens[open].span,
  }
}

fn Parser.out_of_place(self) -> Unreadable {
  token = @tokens[@at]
  message = match token.kind {
    :close | :close_array => "This bracket closes nothing."
    :separator => "This separator isn't between a function's brackets."
    else => "A comma, or a sign such as + or *, is missing before {token.span.of(@text)}."
  }

  Unreadable { message, span: token.span }
}

fn Parser.cut_short(self) -> Unreadable {
  Unreadable {
    message: "The formula stops too soon. Was all of it copied?",
    span: @tokens.last()?.span else Span { start: 0, end: @text.size },
  }
}

fn Parser.eat(edit self, kind: Kind) -> Bool {
  if @tokens.get(@at)?.kind != kind { return false }
  @at += 1
  true
}

// The expression that runs from the token at `start` to the last one that was read.
fn Parser.built(self, start: Int, form: Form, take operands: List<Expr>) -> Expr {
  Expr {
    form,
    operands,
    span: Span { start: @tokens[start].span.start, end: @tokens[@at - 1].span.end },
  }
}
