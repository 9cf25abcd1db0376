// The tree is weighed as if each unanswered name were one cell. This finds out whether a
// contradiction depends on that, since one cell of a column can be high while another is low.
import ../logic/reach { Reach }
import ./subjects { Catalog }
import ./tree { Way }

// A part of a way that contradicts itself, so long as the names in `if_one_cell` are one cell each.
pub data Impasse { way: Way, if_one_cell: List<Text> = [] }

// Returns none if no contradiction is found in the way. `earlier` is any that it has already met,
// which saves a slow search for names.
pub fn impasse_in(catalog: Catalog, way: Way, earlier: Impasse? = none) -> Impasse? {
  claim (result is not none) == way.reach.is_unreachable()

  if not way.reach.is_unreachable() { return none }
  if is_certain(earlier) { return earlier }
  names = names_on(catalog, way)
  if names.is_empty() { return Impasse { way } }

  certain = without(catalog, way, names)
  if certain.reach.is_unreachable() { return Impasse { way: certain } }
  if earlier is not none { return earlier }

  var found = Impasse { way: blamed_part(way) }
  for name in names_on(catalog, found.way) {
    looser = without(catalog, found.way, Set.of([name]))
    if looser.reach.is_unreachable() { found.way = looser } else { found.if_one_cell.push(name) }
  }

  found
}

// Whether there's an impasse whatever the unanswered names cover.
pub fn is_certain(impasse: Impasse?) -> Bool {
  impasse is some(found) and found.if_one_cell.is_empty()
}

// A branch is `unreachable` whatever the settings hold, or `shut_off` only by what they hold now.
// Either is certain only if it lists no names.
pub type Standing = open | unreachable(if_one_cell: List<Text>) | shut_off(if_one_cell: List<Text>)

// `lasting` is found without the settings' values, and `for_now` with them.
pub fn standing(lasting: Impasse?, for_now: Impasse?) -> Standing {
  // What the settings hold neither makes a branch unreachable nor hides that it is.
  claim (result is :unreachable(names) and names.is_empty()) == is_certain(lasting)
  claim (result is :shut_off(names) and names.is_empty())
    == (is_certain(for_now) and not is_certain(lasting))

  if is_certain(for_now) and not is_certain(lasting) { return :shut_off([]) }
  if lasting is some(found) { return :unreachable(found.if_one_cell) }
  if for_now is some(found) { :shut_off(found.if_one_cell) } else { :open }
}

fn names_on(catalog: Catalog, way: Way) -> Set<Text> {
  comparisons = way.reach.route.flat_map(step => step.condition.comparisons())
  Set.of(comparisons.flat_map(it => catalog.written[it.id].unanswered))
}

// What the way still asks for if these names are several cells each.
fn without(catalog: Catalog, way: Way, names: Set<Text>) -> Way {
  var looser = Way { reach: Reach() }
  for at, step in way.reach.route {
    ids = step.condition.comparisons().map(it => it.id)
    free = ids.filter(id => catalog.written[id].unanswered.any(name => names.has(name)))
    rest = step.condition.without(free, step.answer) else continue
    looser = looser.after(way.askers[at], rest, step.answer)
  }

  looser
}

fn blamed_part(way: Way) -> Way {
  var part = Way { reach: Reach() }
  for at in way.reach.contradiction() {
    step = way.reach.route[at]
    part = part.after(way.askers[at], step.condition, step.answer)
  }

  part
}
