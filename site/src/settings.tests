// Generated formulas that read settings and tables, against the plain spreadsheet.
import ./explain/english { Speaker }
import ./explain/findings { findings }
import ./explain/handover { handover_note }
import ./explain/limits { ways_to }
import ./explain/phrase { text_of }
import ./explain/tree { Tree }
import ./explain/witness { values_leading_to }
import ./formula/reference { Offset }
import ./logic/value { Value }
import ./model/author { any_formula }
import ./model/bridge { glossary_of, is_taken, trial_of, value_of }
import ./model/kept { kept_as_meant, kept_in_year, together }
import ./model/reader { admits }
import ./model/sheet { Held, Sheet, Term, answer }
import ./model/tiers { any_tiers }

fn tree_of(formula: Term, kept: Sheet) -> Tree {
  Tree(formula.text, settings: glossary_of(kept).settings())
}

test "values take the branches that the plain spreadsheet does, and none that's marked" (
  seed: u32,
) {
  set_time_limit(120s)
  (formula, sheets) = any_formula(seed, has_settings: true)
  for kept in [kept_as_meant(seed), kept_in_year(seed, 1)] {
    tree = tree_of(formula, kept)
    expect tree.lookups.all(it => it.refusal is none)
    for cells in sheets[..20].map(it => together(it, kept)) {
      (right, trial) = (answer(formula, cells), trial_of(cells))
      given = trial.value(tree.formula) catch stop {
        if stop is :error(code) { Value.text(code) } else { fail stop }
      }

      expect given == value_of(right.held)
      trail = tree.trail(trial)
      for branch in tree.branches {
        expect trail.has(branch.id) == is_taken(branch, right)
        expect branch.standing is :open or not is_taken(branch, right)
      }
    }
  }
}

test "what's unreachable stays so in any year, and so does what's shut off while its causes stay" (
  seed: u32,
) {
  set_time_limit(120s)
  (formula, sheets) = any_formula(seed, has_settings: true)
  kept = kept_in_year(seed, 1)
  tree = tree_of(formula, kept)
  for finding in findings(tree).filter(it => it.problem is :unreachable(_) | :shut_off(_)) {
    branch = tree.branches[finding.branch]
    expect branch.is_unreachable() == (finding.problem is :unreachable(_))
    for year in 2..=4 {
      later = mixed(kept_in_year(seed, year), kept, finding.settings)
      expect not sheets[..15].any(it => is_taken(branch, answer(formula, together(it, later))))
    }
  }
}

// The later year's cells, but for those of the settings and tables that stay as they were.
fn mixed(later: Sheet, earlier: Sheet, staying: [Text]) -> Sheet {
  together(
    later.filter((name, _) => not stays(name, staying)),
    earlier.filter((name, _) => stays(name, staying)),
  )
}

fn stays(cell: Str, keys: [Text]) -> Bool {
  keys.any(key => if key.has(':') { key.has(cell[0]) } else { key == cell })
}

// These sheets have an amount on each threshold and in each gap, so they reach all that can be.
test "among tiers of one amount, each branch lists just the amounts that reach it, and can be tried" (
  seed: u32,
) {
  set_time_limit(120s)
  (formula, sheets) = any_tiers(seed, :one_cell, has_settings: true)
  kept = kept_as_meant(seed)
  (tree, glossary) = (tree_of(formula, kept), glossary_of(kept))
  speaker = Speaker { tree, glossary }
  answers = sheets.map(cells => answer(formula, together(cells, kept)))
  of_text = answer(formula, together(Map.of(["B2"], it => (Text(it), Held.text("z"))), kept))
  for branch in tree.branches {
    is_reached = answers.any(right => is_taken(branch, right)) or is_taken(branch, of_text)
    expect (branch.standing is :open) == is_reached

    found = values_leading_to(speaker, branch)
    expect (found is not none) == is_reached
    if found is some(tried) { expect tried.settings() == glossary.settings() }

    ways = ways_to(speaker, branch)
      .map(way => way.map(it => text_of(it).replace(", or not a number", "")))
    for i, cells in sheets {
      is_listed = ways.any(way => way.all(it => it != "B2 is not a number" and admits(it, cells)))
      expect is_listed == is_taken(branch, answers[i])
    }
  }
}

test "the note marks the branches that the tree does" (seed: u32) {
  set_time_limit(120s)
  formula = any_formula(seed, has_settings: true).0
  glossary = glossary_of(kept_in_year(seed, 1))
  tree = Tree(formula.text, settings: glossary.settings())
  note = handover_note(Speaker { tree, glossary }, :unknown, :usable(Offset { rows: 1 }))
  expect note.count("[Unreachable]") == tree.branches.count(it => it.is_unreachable())
  expect note.count("[Not reached with these settings]")
    == tree.branches.count(it => it.is_shut_off())
  expect note.contains(" not reached with these settings.")
    == tree.branches.any(it => it.is_shut_off())
}
