import random

import ../model/author { comparison_signs, whole, word }
import ../model/bridge { place_of, with_b2 }
import ../model/figures { one_of }
import ../model/ranges { admits_range, any_range_test, cell_by_cell, many_cells }
import ../model/reader { admits, typings }
import ../model/sheet { Held, Sheet, Term, answer, built }
import ../model/tiers { any_tiers }
import ./answers { limits }
import ./glossary { Glossary, Note }
import ./phrase { text_of }
import ./tree { Tree }

test "each threshold is listed on the side that the formula puts it" {
  expect limits("IF(A1<10,1,IF(A1<=20,2,IF(A1<30,3,IF(A1>30,4,5))))") == [
    "A1 is under 10",
    "A1 is at least 10 and at most 20",
    "A1 is over 20 and under 30",
    "A1 is over 30",
    "A1 is exactly 30",
  ]
}

expect limits("IF(AND(A1>=5%,A1<0.1),1,2)")
  == ["A1 is at least 5% and under 10%", "A1 is under 5%, or at least 10%"]

expect limits(`IF(OR(A1="State",A1="City"),1,2)`)
  == ["A1 is “State” or “City”", "A1 is not “State” or “City”"]

expect limits("IF(A1>B1,1,IF(B1>A1,2,3))") == ["A1 is over B1", "A1 is under B1", "A1 is B1"]

expect limits("IF(OR(A1>5,ISTEXT(B1)),1,2)")
  == ["A1 is over 5 | A1 is at most 5; B1 is text", "A1 is at most 5; B1 is not text"]

expect limits(`IF(A1>5,1,IF(A1="TBD",2,3))`)
  == ["A1 is over 5, or “TBD”", "unreachable", "A1 is at most 5"]

expect limits(`IF(A1="",1,IF(A1<5,2,3))`) == ["A1 is blank", "A1 is under 5", "A1 is at least 5"]

expect limits("IF(A1>DATE(2025,6,30),1,2)")
  == ["A1 is after 2025-06-30", "A1 is on or before 2025-06-30"]

test "an outcome that an empty cell can't reach isn't listed for a blank one" {
  expect limits(`IF(A1=0,1,IF(A1="",2,3))`)[..2]
    == ["A1 is exactly 0, or an empty cell", "A1 is empty text (“”)"]
  expect limits(`IF(A1>5,1,IF(A1="",2,3))`)[..2]
    == ["A1 is over 5, or empty text (“”)", "A1 is an empty cell"]
}

test "AND and OR of a range read differently through ABS, but not through SUM" {
  (over, at_most) = ("B2:B9 without its sign is over 5", "B2:B9 without its sign is at most 5")
  (one, all) = ("(for at least one of them)", "(for all of them)")
  expect limits("=IF(OR(ABS(B2:B9)>5),1,2)") == ["{over} {one}", "{at_most} {all}"]
  expect limits("=IF(AND(ABS(B2:B9)>5),1,2)") == ["{over} {all}", "{at_most} {one}"]
  expect limits("=IF(OR(SUM(B2:B9)>5),1,2)")
    == ["the total of B2:B9 is over 5", "the total of B2:B9 is at most 5"]
}

test "a test that's matched with TRUE is read as that test" {
  formula = each("SWITCH(TRUE,A1>5,1,A1>9,2,3)", "IF((A1>5)=TRUE,1,IF((A1<=9)=FALSE,2,3))")
  expect limits(formula) == ["A1 is over 5", "unreachable", "A1 is at most 5"]
}

test "the amounts listed for an outcome are just those that lead there" (seed: u32) {
  set_time_limit(120s)
  (formula, sheets) = any_tiers(seed, :two_cells)
  (tree, glossary) = (Tree(formula.text), with_b2(typings[Int(seed) % typings.size]))
  answers = sheets.map(cells => answer(formula, cells))
  for branch in tree.branches.filter(it => it.taken.reach.is_exact) {
    ways = ways_to(Speaker { tree, glossary }, branch)
    for i, cells in sheets {
      expect ways.any(way => way.all(said => admits(text_of(said), cells)))
        == answers[i].picked.has(place_of(branch))
    }
  }
}

test "however many cells are written, they're listed under just the outcome that they lead to" (
  seed: u32,
) {
  var rng = random.new(seed)
  (outer, inner) = (any_range_test(edit rng), any_range_test(edit rng))
  var written: List<Text> = many_cells
  for frame in cell_by_cell {
    written.push(frame.replace("_", one_of(edit rng, many_cells)))
  }

  glossary = Glossary {
    notes: Map.of(["COSTS", "RATES!COSTS"], key => (Text(key), Note { extent: :several })),
  }

  for cells in written {
    listed_for = limits("IF({outer.text(cells)},IF({inner.text(cells)},1,2),3)", glossary: glossary)
    for pair in 0..25 {
      amounts = [F64(1 + pair / 5), F64(1 + pair % 5)]
      taken = if not outer.passes(amounts) { 2 } else if inner.passes(amounts) { 0 } else { 1 }
      for outcome, way in listed_for {
        is_listed = way is not ("" | "unreachable")
          and way.split_text("; ").list().all(it => admits_range(it, amounts))
        expect is_listed == (outcome == taken)
      }
    }
  }
}

fn if_then(test: Term, yes: Term, no: Term) -> Term {
  built(:call("IF"), "IF(", [test, yes, no], ",", ")")
}

test "where a formula asks about blanks, each kind is listed under just the outcome that it takes" {
  a1 = Term { text: "A1", meaning: :cell("A1") }
  (sign, matching) = (each(comparison_signs), each("=", "<>"))
  var tests = [
    built(:sign(matching), "", [a1, word("")], matching, ""),
    each(
      [built(:call("ISBLANK"), "ISBLANK(", [a1], "", ")")]
        + [0, 5].map(it => built(:sign(sign), "", [a1, whole(it)], sign, ""))
    ),
  ]
  if each(true, false) { tests.reverse() }
  formula = if_then(tests[0], whole(0), if_then(tests[1], whole(1), whole(2)))
  for (held, words) in [(Held.empty, "an empty cell"), (Held.text(""), "empty text")] {
    var cells = Sheet()
    cells["A1"] = held
    for outcome, said in limits(formula.text) {
      is_listed = (said.contains("blank") or said.contains(words)) != said.starts_with("A1 is not ")
      expect is_listed == (answer(formula, cells).held == :number(F64(outcome)))
    }
  }
}
