// Puts a finding into words.
import ../formula/evaluate { constant_value }
import ../formula/syntax { Expr, Span }
import ../logic/value_set { ValueSet }
import ./english { Speaker }
import ./findings { Cause, Finding, edges }
import ./limits { requirement }
import ./phrase { Phrase, fill, joined, marked, text_of }
import ./tree { Branch, Tree }

// `spans` are the parts of the formula that it's about.
pub data Advice {
  branch: Int,
  is_serious: Bool,
  is_shut_off: Bool,
  depends_on_settings: Bool,
  title: Text,
  reason: Phrase,
  spans: List<Span>,
}

pub fn tally(tree: Tree) -> Text {
  outcomes = tree.outcomes()
  dead = outcomes.count(id => tree.branches[id].is_unreachable())
  total = "This formula has {outcomes.size.with_noun("outcome", "outcomes")}"
  lasting = if dead == 0 { "{total}." } else { "{total}, and {dead} of them can never be reached." }
  shut = outcomes.count(id => tree.branches[id].is_shut_off())
  if shut == 0 { return lasting }
  "{lasting} {shut.with_noun("outcome is", "outcomes are")} not reached with these settings."
}

pub fn advise(speaker: Speaker, finding: Finding) -> Advice {
  tree = speaker.tree
  branch = tree.branches[finding.branch]
  names = finding.if_one_cell
  supposing: Phrase? = if names.is_empty() { none } else { speaker.one_cell_each(names) }
  var (title, reason) = match finding.problem {
    :unreachable(causes) =>
      (unreachable_title(tree, branch, supposing), why_impossible(speaker, causes, supposing))
    :shut_off(causes) =>
      (shut_off_title(tree, branch, supposing), why_impossible(speaker, causes, supposing))
    :hidden(test, answer, causes) => hidden(speaker, branch, test, answer, causes, supposing)
    :gap(subject, amounts) => (
      "{outcomes_under(tree, branch)} gets what slips between two tests",
      fill("Neither test covers the case where _, so that ends up here.", [
        requirement(speaker, subject, ValueSet { pieces: [:amounts(amounts)] })
          else panic("a gap has two ends"),
      ]),
    )
    :quoted_number(test) => (
      Text("A threshold is in quotation marks"),
      fill(
        "The test that _ compares with text. A spreadsheet counts every number and date as less than any text.",
        [speaker.test(test)],
      ),
    )
    :no_otherwise => (
      "{outcomes_under(tree, branch)} was never written",
      fill("If none of the tests before it passes, the spreadsheet falls back on _.", [
        speaker.outcome(branch),
      ]),
    )
  }

  is_shut_off = finding.problem is :shut_off(_)
  if not finding.settings.is_empty() {
    if not is_shut_off { title.add(", with these settings") }
    reason.append(fill(" That depends on _.", [speaker.settings(finding.settings)]))
  }

  Advice {
    branch: branch.id,
    is_serious: finding.problem is :unreachable(_) and supposing is none,
    is_shut_off: is_shut_off and supposing is none,
    depends_on_settings: is_shut_off or not finding.settings.is_empty(),
    title,
    reason,
    spans: spans(tree, finding),
  }
}

fn unreachable_title(tree: Tree, branch: Branch, supposing: Phrase?) -> Text {
  outcomes = outcomes_under(tree, branch)
  if supposing is some(supposed) {
    return "{outcomes} would be unreachable if {text_of(supposed)}"
  }

  "{outcomes} can never be reached"
}

fn shut_off_title(tree: Tree, branch: Branch, supposing: Phrase?) -> Text {
  outcomes = outcomes_under(tree, branch)
  if supposing is some(supposed) {
    return "{outcomes} would not be reached with these settings if {text_of(supposed)}"
  }

  verb = if numbers_under(tree, branch).size > 1 { "are" } else { "is" }
  "{outcomes} {verb} not reached with these settings"
}

fn why_impossible(speaker: Speaker, causes: [Cause], supposing: Phrase?) -> Phrase {
  known = causes[..causes.size - 1]
  last = fact(speaker, causes[causes.size - 1])
  if supposing is some(supposed) {
    return suppose(speaker, known, supposed, fill("be impossible that _", [last]))
  }

  catch_all_reason(speaker.tree, causes)
    else conclude(speaker, known, fill("impossible that _", [last]))
}

fn catch_all_reason(tree: Tree, causes: [Cause]) -> Phrase? {
  [cause] = causes else return none
  if not tree.branches[cause.asker].is_catch_all { return none }
  written = (try tree.branches[cause.asker].test).span.of(tree.source)
  fill(
    "It comes after the catch-all _, which always passes, and so takes everything that's left.",
    [marked(written, :figure)],
  )
}

fn hidden(
  speaker: Speaker,
  branch: Branch,
  test: Expr,
  answer: Bool,
  causes: [Cause],
  supposing: Phrase?,
) -> (Text, Phrase) {
  side = test.operands.find_where(operand => constant_value(operand) is not none)
    else test.operands.find_last_where(
      operand => speaker.tree.settings().are_sole_inputs_of(operand)
    )
    else 1
  earlier = causes.filter(cause => cause.asker != branch.id)
  culprit = if earlier.is_empty() { "the rest of its test" } else { "an earlier test" }
  how_often = if answer { "always" } else { "never" }
  proviso = if earlier.size < causes.size {
    ", wherever the rest of this test lets that count"
  } else {
    ""
  }

  threshold = "The threshold of {text_of(speaker.sides(test.operands)[side])}"
  settled = fill("true that _{proviso}", [speaker.test(test)])
  if supposing is some(supposed) {
    return (
      "{threshold} would be hidden by {culprit} if {text_of(supposed)}",
      suppose(speaker, earlier, supposed, fill("{how_often} be _", [settled])),
    )
  }

  (
    "{threshold} is hidden by {culprit}",
    conclude(speaker, earlier, fill("{how_often} _", [settled])),
  )
}

fn conclude(speaker: Speaker, known: [Cause], conclusion: Phrase) -> Phrase {
  if known.is_empty() { return fill("It's _.", [conclusion]) }
  fill("_ So it's _.", [so_far(speaker, known), conclusion])
}

fn suppose(speaker: Speaker, known: [Cause], supposed: Phrase, conclusion: Phrase) -> Phrase {
  if known.is_empty() { return fill("If _, it would _.", [supposed, conclusion]) }
  fill("_ So if _, it would _.", [so_far(speaker, known), supposed, conclusion])
}

fn so_far(speaker: Speaker, known: [Cause]) -> Phrase {
  facts = joined(known.map(cause => fact(speaker, cause)), "; and ")
  fill("By the time the formula gets here, _.", [facts])
}

fn fact(speaker: Speaker, cause: Cause) -> Phrase {
  test = speaker.tree.branches[cause.asker].test else panic("only a test can be a cause")
  speaker.test(test, answer: cause.answer)
}

fn outcomes_under(tree: Tree, branch: Branch) -> Text {
  match numbers_under(tree, branch) {
    [] => "A branch"
    [number] => "Outcome {number}"
    numbers => "Outcomes {numbers[0]} to {numbers[numbers.size - 1]}"
  }
}

// The outcomes inside its own test aren't under it, since they're reached even if that fails.
fn numbers_under(tree: Tree, branch: Branch) -> List<Int> {
  if branch.outcome is some(number) { [number] } else { numbers_in(tree, branch.in_result) }
}

fn numbers_in(tree: Tree, choices: [Int]) -> List<Int> {
  var numbers = List<Int>()
  for id in tree.branches_of(choices) {
    branch = tree.branches[id]
    if branch.outcome is some(number) { numbers.push(number) }
    numbers.append(numbers_in(tree, branch.choices()))
  }

  numbers
}

fn spans(tree: Tree, finding: Finding) -> List<Span> {
  match finding.problem {
    :unreachable(causes) | :shut_off(causes) => test_spans(tree, causes)
    :hidden(test, _, causes) =>
      test_spans(tree, causes.filter(cause => cause.asker != finding.branch)) + [test.span]
    :quoted_number(test) => [test.span]
    :gap(subject, amounts) =>
      edges(tree, tree.branches[finding.branch], subject, amounts).map(edge => edge.span)
    :no_otherwise => {
      last = tree.branches[finding.branch].taken.askers.last() else return []
      test_spans(tree, [Cause { asker: last, answer: false }])
    }
  }
}

fn test_spans(tree: Tree, causes: [Cause]) -> List<Span> {
  // All of a lookup's rows are written in the same place.
  Set.of(causes.filter_map(cause => tree.branches[cause.asker].test?.span)).keys()
}
