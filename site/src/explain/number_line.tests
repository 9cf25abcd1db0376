import ../formula/entry { read_entry }
import ../model/bridge { place_of, with_b2 }
import ../model/reader { amount_shown, typings }
import ../model/sheet { answer }
import ../model/tiers { any_tiers, sheet_with }

test "a bar covers just the amounts that lead to its outcome, and its dots say so" (seed: u32) {
  (formula, sheets) = any_tiers(seed, :one_cell)
  tree = Tree(formula.text)
  line = number_lines(tree)[0]
  expect line.lanes.map(it => it.branch) == tree.outcomes()
  for cells in sheets {
    some(:number(amount)) = cells.get("B2") else panic("these sheets have only numbers")
    (picked, needle) = (answer(formula, cells).picked, line.percent(line.stop_of(amount)))
    for drawn in line.lanes {
      expect drawn.values.intervals().count(interval => is_inked(line, interval, needle))
        == picked.count(place => place == place_of(tree.branches[drawn.branch]))
    }
  }
}

// Whether this place on the line is inside the interval's bar, or on a filled dot.
fn is_inked(line: NumberLine, interval: Interval, place: F64) -> Bool {
  (from, to) = line.extent(interval)
  if place == from { return interval.low?.is_included == true }
  if place == to { return interval.high?.is_included == true }
  from < place < to
}

test "what a click or a slide types is the amount of the stop that was chosen" (seed: u32) {
  tree = Tree(any_tiers(seed, :one_cell).0.text)
  line = number_lines(tree)[0]
  for glossary in typings.map(typed => with_b2(typed)) {
    for stop in 0..=line.last_stop() {
      amount = try line.amount_at(stop)
      typed = line.typed_for(Speaker { tree, glossary }, amount)
      expect amount_shown(typed) == amount and read_entry(typed).value == :number(amount)
      expect line.stop_of(amount) == stop

      // These thresholds are written in the formula, so their labels keep all their digits too.
      if stop % 2 == 1 {
        expect line.label(Speaker { tree, glossary }, amount) == typed
      }
    }
  }
}

test "a threshold can be tried exactly, however long, large or small it is" {
  threshold =
    each("1/3", "-2/3%", "0.1+0.2", "1E300", "1E307", "1E-300", "60", "61", "2958465", "-0")
  (tree, glossary) = (Tree("IF(B2={threshold},1,2)"), with_b2(typings[each(0..4)]))
  line = number_lines(tree)[0]
  typed = line.typed_for(Speaker { tree, glossary }, try line.amount_at(1))
  expect tree.trail(with_b2(typed).trial()) == [0]
}

test "there's no amount to try between thresholds that a cell can't come between" {
  line = number_lines(Tree("IF(B2<=99.9999999999999,1,IF(B2>=100,2,3))"))[0]
  expect line.amount_at(2) is none
}
