// Says how something that was typed or pasted was read, where that may not be what was meant.
import unicode

import ../formula/entry { dashes, month_first_date, read_entry, read_error }
import ../formula/tables { read_cells }
import ./phrase { listed, plain, text_of }
import ./tree { Tree }

// Someone who types 25k or 1,5 meant a number, and would be misled if it silently counted as text.
// So would someone whose sheet shows zero as a dash.
pub fn is_failed_number(typed: Str) -> Bool {
  looks_like_one = typed.bytes.any(c => c.is_digit())
    or (dashes.any(dash => typed.contains(dash)) and not typed.chars.any(c => unicode.is_letter(c)))
  looks_like_one
    and read_entry(typed).value is :text(_)
    and read_error(typed) is none
    and not typed.starts_with("'")
}

// It's said of a value box, where one types, and of a table's rows, which are written elsewhere.
fn read_as_text(place: Str, verb: Str) -> Text {
  "Read as text{place}. For a number, {verb} $1,500, 5% or 2025-06-30."
}

pub fn text_warning(typed: Str) -> Text? {
  if is_failed_number(typed) { read_as_text("", "type") } else { none }
}

pub fn date_remark(typed: Str) -> Text? { "Read month first, as {try month_first_date(typed)}." }

// What's said of the columns that the lookups read in a table.
pub data TableRemarks { text_warning: Text? = none, date_remark: Text? = none }

pub fn table_remarks(tree: Tree, range: Str, pasted: Str) -> TableRemarks {
  lookups = tree.lookups.filter(it => it.range == range)

  // A table that's refused for these reasons may have any number of rows.
  if lookups.all(it => it.refusal is some(:too_many_rows | :inside_let)) { return TableRemarks {} }

  columns = Set.of([1] + lookups.filter_map(it => it.column))
  var said = TableRemarks {}, rows = List<Int>()
  for i, row in read_cells(pasted) {
    cells = columns.keys().filter_map(column => row.get(column - 1).map(cell => Text(cell)))
    if cells.any(cell => is_failed_number(cell)) { rows.push(i + 1) }
    for cell in cells {
      if said.date_remark is none and month_first_date(cell) is some(date) {
        said.date_remark =
          "Dates with slashes are read month first, so {unicode.trim(cell)} is {date}."
      }
    }
  }

  if not rows.is_empty() {
    numbers = text_of(listed(rows.map(row => plain("{row}")), "and"))
    said.text_warning =
      read_as_text(" in {if rows.size == 1 { "row" } else { "rows" }} {numbers}", "write")
  }

  said
}
