// Formulas that are as large as Excel allows, in each way that they can be large.
import test_tabs { css }

import ./views/visitor { open_section, open_with, set_setting, shut_off }

with test_tabs

// Visits every section, and returns how many outcomes the tree has and how many are unreachable.
fn explain_all_of(formula: Str) -> (Int, Int) {
  tab = open_with(formula)
  counts = (tab.count(css(".outcome")), tab.count(css(".unreachable > .outcome")))
  for title in ["Amounts", "Problems", "Constants", "Copying"] { open_section(tab, title) }

  counts
}

test "a long list of tiers is explained in time" {
  set_time_limit(120s)
  tiers = List.filled_by(126, i => "B2<{i + 1}000,B2*{i}%")
  expect explain_all_of("=IFS({tiers.join(",")},B2<5,0)") == (128, 1)
}

test "deep nesting, with new cells at each level, is explained in time" {
  set_time_limit(5m)
  levels = List.filled_by(63, i => "IF(AND(A{i + 1}>5,B{i + 1}>5),{i},")
  expect explain_all_of("={levels.join("")}0{")".repeat(63)}") == (64, 0)
}

test "a wide OR is explained in time" {
  set_time_limit(120s)
  codes = List.filled_by(255, i => "B2={i}")
  expect explain_all_of("=IF(OR({codes.join(",")}),1,IF(B2=7,2,3))") == (3, 1)
}

test "a long sum is explained in time" {
  set_time_limit(120s)
  expect explain_all_of("=B2{"+B2".repeat(499)}") == (0, 0)
}

test "a sum that's too long for the browser's stack is refused" {
  tab = open_with("=B2{"+B2".repeat(2729)}")
  expect tab.has_text(css(".alert"), "can't follow more than 500 terms in a row")
}

test "several lookups in a table with as many rows as it can have are explained in time" {
  set_time_limit(120s)
  tab = open_with("=IF(B2<2500,0,VLOOKUP(B2,M:N,2)+VLOOKUP(B2,M:N,2,0)+VLOOKUP(C2,M:N,2))")
  tab.paste("Table for M:N", List.filled_by(50, i => "${i + 1}000\t{i}%").join("\n"))
  expect tab.count(css(".outcome")) == 155 and shut_off(tab) == ["3", "54", "55"]
  for title in ["Amounts", "Problems", "Constants", "Copying"] { open_section(tab, title) }
}

test "a long list of tiers that all have to be rounded is charted in time" {
  set_time_limit(120s)
  tiers = List.filled_by(127, i => "B2<M2*{i + 1}/128,{i}")
  tab = open_with("=IFS({tiers.join(",")})")
  set_setting(tab, "M2", "$1")
  open_section(tab, "Amounts")
  ticks = tab.texts(css(".tick"))
  expect Set.of(ticks).size == 127
  expect ticks[..3] == ["≈$0.01", "≈$0.02 ($0.015625)", "≈$0.02 ($0.0234375)"]
  for title in ["Problems", "Constants", "Copying"] { open_section(tab, title) }
}

test "many tests of a lookup whose rows mix units are explained in time" {
  set_time_limit(120s)
  tests = List.filled_by(5, i => "VLOOKUP(B2,M:N,2)<{i + 1}0,{i}")
  tab = open_with("=IFS({tests.join(",")})")
  rows = List.filled_by(50, i => "{i}\t{["$", "£", ""][i % 3]}{i}")
  tab.paste("Table for M:N", rows.join("\n"))
  tab.type("Value of B2", "49")
  expect tab.texts(css("#branch-0 .sentence")) == ["If Part A is under £10, use 0."]
  for title in ["Amounts", "Problems", "Constants", "Copying"] { open_section(tab, title) }
}
