// Makes up formulas, and sheets to try them on. Each formula keeps to a few thresholds and a few
// things to compare, so that its tests often overlap and contradict each other.
import random { Rng }

import ./figures { Dialect, Figure, any_figure, one_of }
import ./sheet { Held, Sheet, Term, built }

pub const comparison_signs: List<Text> = ["<", "<=", "=", "<>", ">=", ">"]
const cells: List<Text> = ["B2", "C2", "RATES!B2"]

// If it `has_settings`, its formulas also read M1 to M3, which stand for its three thresholds, a
// rising table in P1:Q3, and any table in R1:S3.
pub data Author {
  rng: Rng,
  dialect: Dialect,
  thresholds: List<Figure>,
  has_settings: Bool,
  topics: List<Term> = [],
}

pub fn Author.new(seed: Int, has_settings: Bool = false) -> Author {
  var rng = random.new(seed)
  (first, second) = (any_figure(edit rng), any_figure(edit rng))

  // Losing a minus or a percent sign would turn the first threshold into its twin.
  twin = one_of(edit rng, [
    Figure { digits: -first.digits, places: first.places },
    Figure { digits: first.digits, places: first.places + 2 },
  ])
  dialect = one_of(edit rng, Dialect.all)
  Author { rng, dialect, thresholds: [first, second, twin], has_settings }
}

// A formula, and some sheets whose cells are mostly on or beside its thresholds.
pub fn any_formula(seed: Int, has_settings: Bool = false) -> (Term, List<Sheet>) {
  var author = Author(seed, has_settings: has_settings), sheets = List<Sheet>()
  for _ in 0..40 { sheets.push(author.sheet()) }

  (if author.rng.chance(0.8) { author.choice(2) } else { author.sum_of_choices(1) }, sheets)
}

// Three formulas, of which the later ones stand by for errors in the earlier.
pub fn any_backups(seed: Int) -> (Term, List<Sheet>) {
  (first, sheets) = any_formula(seed)
  var author = Author(seed)
  (second, third) = (author.choice(1), author.choice(0))
  names = ["IFERROR", "IFNA"]
  (outer, inner) = (one_of(edit author.rng, names), one_of(edit author.rng, names))
  (author.call(outer, [first, author.call(inner, [second, third])]), sheets)
}

fn Author.sheet(edit self) -> Sheet {
  var filled = Sheet()
  for name in cells { filled[name] = @held() }

  filled
}

pub fn Author.held(edit self) -> Held {
  threshold = one_of(edit @rng, @thresholds)
  match @rng.below(10) {
    0..=3 => :number(threshold.amount())
    4..=6 => :number(one_of(edit @rng, threshold.with_neighbors()))
    7 | 8 => one_of(edit @rng, [Held.empty, :number(0.0), :number(1.0), :number(-2.0)])
    else =>
      one_of(edit @rng, [Held.text("state"), :text("z"), :text(""), :truth(true), :truth(false)])
  }
}

// `depth` is how many more levels of choices it may have inside it.
fn Author.choice(edit self, depth: Int) -> Term {
  name = one_of(edit @rng, ["IF", "IF", "IFS", "SWITCH"])
  var parts = List<Term>()
  if name == "SWITCH" { parts.push(@compared(depth)) }
  for _ in 0..if name == "IF" { 1 } else { 1 + @rng.below(3) } {
    parts.push(if name == "SWITCH" { @rival() } else { @test(depth) })
    parts.push(@result(depth))
  }

  if @rng.chance(0.8) {
    if name == "IFS" { parts.push(truth(true)) }
    parts.push(@result(depth))
  }

  @call(name, parts)
}

fn Author.result(edit self, depth: Int) -> Term {
  if @has_settings and @rng.chance(0.25) { return @lookup(@compared(0), @rng.chance(0.5)) }
  match @rng.below(10) {
    0..=3 if depth > 0 => @choice(depth - 1)
    4 if depth > 0 => @sum_of_choices(depth - 1)
    5 => @cell()
    else => whole(@rng.below(100))
  }
}

fn Author.sum_of_choices(edit self, depth: Int) -> Term {
  left = if @rng.chance(0.5) { @choice(0) } else { @cell() }
  calculation(left, one_of(edit @rng, ["+", "-", "*"]), @choice(depth))
}

fn Author.test(edit self, depth: Int, nesting: Int = 2) -> Term {
  match @rng.below(16) {
    0..=3 if nesting > 0 => {
      name = one_of(edit @rng, ["AND", "OR", "NOT"])
      var parts = List<Term>()
      for _ in 0..if name == "NOT" { 1 } else { 1 + @rng.below(3) } {
        parts.push(@test(depth, nesting: nesting - 1))
      }

      @call(name, parts)
    }
    4 => {
      (name, asked) = (one_of(edit @rng, ["ISBLANK", "ISNUMBER"]), @cell())
      @call(name, [asked])
    }
    5 => @cell()
    6 if depth > 0 and nesting == 2 => @choice(0)
    else => {
      (compared, rival) = (@compared(depth), @rival())
      @comparison(compared, rival)
    }
  }
}

// The two sides may come in either order.
pub fn Author.comparison(edit self, compared: Term, rival: Term) -> Term {
  sign = one_of(edit @rng, comparison_signs)
  sides = if @rng.chance(0.7) { [compared, rival] } else { [rival, compared] }
  built(:sign(sign), "", sides, sign, "")
}

fn Author.compared(edit self, depth: Int) -> Term {
  if not @topics.is_empty() and @rng.chance(0.6) { return one_of(edit @rng, @topics) }
  topic = match @rng.below(8) {
    6 if @has_settings => @lookup(@cell(), @rng.chance(0.5))
    0 if depth > 0 => @choice(0)
    1 if depth > 0 => @sum_of_choices(0)
    2..=4 => @arithmetic()
    else => @cell()
  }

  @topics.push(topic)
  topic
}

fn Author.arithmetic(edit self) -> Term {
  var term = @cell()
  for _ in 0..1 + @rng.below(2) {
    sign = one_of(edit @rng, ["-", "-", "+", "*", "/"])
    other = if @rng.chance(0.7) { @cell() } else { whole(2) }
    term = if @rng.chance(0.5) {
      calculation(term, sign, other)
    } else {
      calculation(other, sign, term)
    }
  }

  term
}

// It has brackets only where the order of operations needs them.
pub fn calculation(left: Term, sign: Str, right: Term) -> Term {
  is_tight = sign is "*" | "/"
  first = if is_tight and left.meaning is :sign("+" | "-") { bracketed(left) } else { left }
  is_clear = right.meaning is not :sign(_) or (not is_tight and right.meaning is :sign("*" | "/"))
  built(:sign(sign), "", [first, if is_clear { right } else { bracketed(right) }], sign, "")
}

pub fn bracketed(inner: Term) -> Term { built(:brackets, "(", [inner], "", ")") }

// What something is compared with.
fn Author.rival(edit self) -> Term {
  match @rng.below(12) {
    0 => word(one_of(edit @rng, ["State", "STATE", ""]))
    1 => truth(@rng.chance(0.5))
    2 | 3 => @cell()
    else => @threshold()
  }
}

pub fn Author.threshold(edit self) -> Term {
  if @has_settings and @rng.chance(0.6) {
    setting = @setting()
    return if @rng.chance(0.8) { setting } else { calculation(setting, "*", whole(1)) }
  }

  figure = one_of(edit @rng, @thresholds)
  Term { text: figure.spelled(edit @rng, @dialect), meaning: :fixed(:number(figure.amount())) }
}

fn Author.setting(edit self) -> Term {
  name = "M{1 + @rng.below(3)}"
  @cell_called(name)
}

pub fn Author.lookup(self, sought: Term, takes_nearest: Bool) -> Term {
  (keys, results) = if takes_nearest { ("P", "Q") } else { ("R", "S") }
  range = Term { text: "${keys}$1:${results}$3", meaning: :fixed(:empty) }
  parts = [sought, range, whole(2), truth(takes_nearest)]
  built(:lookup(keys, results, takes_nearest), "VLOOKUP(", parts, @dialect.separator, ")")
}

fn Author.cell(edit self) -> Term {
  if @has_settings and @rng.chance(0.2) { return @setting() }
  name = one_of(edit @rng, cells)
  @cell_called(name)
}

pub fn Author.cell_called(edit self, name: Str) -> Term {
  anchored = name.replace("B", "$B").replace("2", "$2")
  Term { text: one_of(edit @rng, [Text(name), name.lower_ascii(), anchored]), meaning: :cell(name) }
}

pub fn Author.call(self, name: Str, parts: [Term]) -> Term {
  built(:call(name), "{name}(", parts, @dialect.separator, ")")
}

pub fn whole(number: Int) -> Term {
  Term { text: "{number}", meaning: :fixed(:number(F64(number))) }
}

pub fn word(text: Str) -> Term { Term { text: "\"{text}\"", meaning: :fixed(:text(text)) } }

pub fn truth(is_true: Bool) -> Term {
  Term { text: if is_true { "TRUE" } else { "FALSE" }, meaning: :fixed(:truth(is_true)) }
}
