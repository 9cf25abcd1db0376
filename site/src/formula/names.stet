// How many cells a name covers. For a defined name the formula can't tell, so the person is asked.
import json { Json }

import ./spelling { standard_spelling }
import ./syntax { Expr }

pub type Extent = unanswered | one_cell | several
pub Extent is Json

// A defined name is one cell, unless it's asked about. In a table, only one column of this row is.
pub fn apparent_extent(name: Str) -> Extent {
  if names_one_cell(name) { :one_cell } else { :several }
}

fn names_one_cell(name: Str) -> Bool {
  part = name.cut('[').1 else return true
  columns =
    part.strip_prefix("@") else part.strip_prefix("[#This Row]") else return name.starts_with("@")
  columns != "]" and not columns.contains("]:[")
}

// The defined names inside an AND or an OR, as they're written, by their standard spellings.
pub fn names_to_ask(formula: Expr) -> Map<Text, Text> {
  var found = Map<Text, Text>()
  add_names(edit found, formula, false, [])
  found
}

fn add_names(edit found: Map<Text, Text>, expr: Expr, is_tested: Bool, variables: [Text]) {
  if is_tested and expr.form is :name(name, _) and could_be_either(name) {
    key = standard_spelling(expr)
    if not variables.has(key) and not found.has(key) { found[key] = name }
  }

  in_scope = variables + variables_of(expr)
  for operand in expr.operands {
    add_names(edit found, operand, is_tested or expr.form is :call("AND" | "OR"), in_scope)
  }
}

// An @ picks one cell, and a table's brackets say what they cover.
fn could_be_either(name: Str) -> Bool { not name.starts_with("@") and not name.ends_with("]") }

// LET and LAMBDA make up names of their own, which the sheet doesn't define.
fn variables_of(expr: Expr) -> List<Text> {
  if not expr.has_variables() or expr.operands.is_empty() { return [] }
  step = if expr.form is :call("LET") { 2 } else { 1 }
  List.filled_by((expr.operands.size - 1) / step, i => standard_spelling(expr.operands[i * step]))
}

// The extents are kept by their names' standard spellings.
pub fn set_extents(edit expr: Expr, extents: Map<Text, Extent>) {
  if expr.form is :name(name, _) and extents.get(standard_spelling(expr)) is some(extent) {
    expr.form = :name(name, extent)
  }

  for edit operand in expr.operands { set_extents(edit operand, extents) }
}
