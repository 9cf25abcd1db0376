// Cuts a formula's text into runs to color. Together, the runs are always the whole text.
import ./syntax { Span }
import ./tokens { Kind, tokenize }

pub type Ink = plain | function | reference | number | text | mistake
pub data Run { span: Span, ink: Ink }

table ink(kind: Kind) -> Ink {
  :function(_)         => :function
  :operand(:reference(_)) or :operand(:name(_, _)) => :reference
  :operand(:number(_)) => :number
  :operand(:text(_))   => :text
  else                 => :plain
}

pub fn runs(text: Str, mistake: Span?) -> List<Run> {
  if mistake is some(span) { return with_gaps([Run { span, ink: :mistake }], text) }

  found = tokenize(text) catch _ { return with_gaps([], text) }
  with_gaps(found.map(token => Run { span: token.span, ink: ink(token.kind) }), text)
}

fn with_gaps(colored: [Run], text: Str) -> List<Run> {
  var all = List<Run>(), start = 0
  for run in colored {
    all.extend([Run { span: Span { start, end: run.span.start }, ink: :plain }, run])
    start = run.span.end
  }

  all.push(Run { span: Span { start, end: text.size }, ink: :plain })
  all.filter(run => run.span.start < run.span.end)
}

test "no text is lost" (text: Text) {
  expect runs(text, none).map(run => run.span.of(text)).join("") == text
}
