// Tests that AND or OR puts to each of many cells, and their right answers.
import random { Rng }

import ./author { comparison_signs }
import ./figures { one_of }
import ./reader { admits }
import ./sheet { compares }
import ./tiers { sheet_with }

pub const many_cells: List<Text> = [
  "B2:B9", "$B:$B", "2:2", "Rates!B2:C2", "B2:B9*1", "Costs", "Rates!Costs", "Budget[Cost]",
  "Budget[[Q1]:[Q4]]", "Budget[@[Q1]:[Q4]]", "[@[Q1]:[Q4]]", "Budget[@]", "Budget[#This Row]",
  "Budget[[#This Row],[Q1]:[Q4]]", "Budget[Fringe '@ 25%]", "Budget[Fringe @ 25%]",
  "'me@home.xlsx'!Budget[Cost]",
]

// Each works cell by cell, and leaves the amounts from 1 to 5 as they are.
pub const cell_by_cell: List<Text> = [
  "ABS(_)", "INT(_)", "ROUND(_,0)", "ROUNDUP(_,2)", "ROUNDDOWN(ABS(-_),1)", "MOD(_,9)", "SQRT(_^2)",
  "CEILING(_,1)", "VALUE(TRIM(UPPER(_)))", "VALUE(LEFT(_,1))", "DAY(DATE(2025,1,_))",
  `FIND(_,"12345")`, "IFERROR(_,0)", "IFNA(_,0)", `MATCH(_,{1,2,3,4,5})`,
]

pub data RangeTest { needs_all: Bool, is_negated: Bool, sign: Text, threshold: Int }

pub fn any_range_test(edit rng: Rng) -> RangeTest {
  (sign, threshold) = (one_of(edit rng, comparison_signs), one_of(edit rng, [2, 4]))
  RangeTest { needs_all: rng.chance(0.5), is_negated: rng.chance(0.2), sign, threshold }
}

pub fn RangeTest.text(self, cells: Str) -> Text {
  comparison = "{cells}{@sign}{@threshold}"
  asked = if @is_negated { "NOT({comparison})" } else { comparison }
  if @needs_all { "AND({asked})" } else { "OR({asked})" }
}

pub fn RangeTest.passes(self, amounts: [F64]) -> Bool {
  answers = amounts.map(it => compares(:number(it), @sign, :number(F64(@threshold))) != @is_negated)
  if @needs_all { not answers.has(false) } else { answers.has(true) }
}

// Reads a requirement such as "B2:B9 is over 5 (for all of them)".
pub fn admits_range(requirement: Str, amounts: [F64]) -> Bool {
  (_, some(rest)) = requirement.cut_text(" is ") else panic("{requirement} has no verb")
  (limit, how_many) = rest.cut_text(" (for ")
  answers = amounts.map(amount => admits("B2 is {limit}", sheet_with(amount)))
  match how_many {
    some("all of them)") => not answers.has(false)
    some("at least one of them)") => answers.has(true)
    else => panic("{requirement} doesn't say of how many cells")
  }
}
