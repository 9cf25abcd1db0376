import ./entry { show }
import ./parser { parse }

// What the lookup gives for a typed value, or why it doesn't use the table.
fn look_up(lookup: Str, pasted: Str, typed: Str = "") -> Text {
  call = parse(lookup)
  made = Table(call, read_cells(pasted)) catch refusal { return refusal.name }
  found = made.find(read_entry(typed).value) else return "no match"
  cell = made.rows[found].result
  "row {cell.row}: {cell.error else show(cell.entry.value, cell.entry.unit)}"
}

const rates = "$0\t15%\n$25,000\t12%\n$100,000\t10%\n"

test "the last row that isn't over the amount wins" {
  lookup = "VLOOKUP(B2,M2:N4,2{each("", ",TRUE", ",1")})"
  expect ["$24,999", "$25,000", "$100,000", "1E99", ""].map(it => look_up(lookup, rates, typed: it))
    == ["row 1: 15%", "row 2: 12%", "row 3: 10%", "row 3: 10%", "row 1: 15%"]
  expect ["-$1", "TBD", "'5", "TRUE"].all(it => look_up(lookup, rates, typed: it) == "no match")
  expect look_up(lookup, "2024-07-01\ta\n2025-07-01\tb", typed: "2025-06-30") == "row 1: “a”"
}

test "the first equal row wins, ignoring capitals and wildcards" {
  lookup = "VLOOKUP(B2,M:O,3,{each("FALSE", "0", "")})"
  pasted = "State\t\t10%\r\n\t\t1\r\nC*\t\t#n/a\r\nstate\t\t12%\r\n5\r\n#N/A\t\t2\r\n"
  expect ["STATE", "c*", "$5"].map(it => look_up(lookup, pasted, typed: it))
    == ["row 1: 10%", "row 3: #N/A", "row 5: an empty cell"]
  expect ["City", "St*", "", "0", "'5", "6", "'#N/A"].all(
    it => look_up(lookup, pasted, typed: it) == "no match"
  )
}

test "a cell that a spreadsheet has put in quotes is read as one cell" {
  expect look_up("VLOOKUP(B2,M2:N3,2,0)", "a\t\"two\nlines\"\nb\t2", typed: "b") == "row 2: 2"
}

fn numbered(count: Int) -> Text { List.filled_by(count, i => "{i}\t{i}").join("\n") }

test "a table can have 50 rows, however many empty ones follow" {
  expect look_up("VLOOKUP(B2,Rates,2)", numbered(50) + "\n\t\n\t\n", typed: "99") == "row 50: 49"
  expect look_up("VLOOKUP(B2,Rates,2)", numbered(51)) == "too_many_rows"
}

test look_up {
  "VLOOKUP(B2,M2:N3,2)", rates, ""              => "too_big"
  "VLOOKUP(B2,M2:M4,1)", rates, ""              => "too_big"
  "VLOOKUP(B2,N4:M2,2.9)", rates, ""            => "row 1: 15%"
  "VLOOKUP(B2,M2:P9,3)", rates, ""              => "no_such_column"
  "VLOOKUP(B2,M2:N4,0)", rates, ""              => "no_such_column"
  "VLOOKUP(B2,M2:N4,1E300)", rates, ""          => "no_such_column"
  "VLOOKUP(B2,M2:N4,C2)", rates, ""             => "changing_column"
  "VLOOKUP(B2,M2:N4,2,C2)", rates, ""           => "changing_kind"
  "VLOOKUP(B2:B9,M2:N4,2)", rates, ""           => "many_sought"
  "VLOOKUP(ABS(B2:B9),M2:N4,2)", rates, ""      => "many_sought"
  "VLOOKUP(B2,M2:N4,2)", "From\tRate\n0\t1", "" => "not_amounts"
  "VLOOKUP(B2,M2:N4,2)", "0\t1\n\t2\n5\t3", ""  => "not_amounts"
  "VLOOKUP(B2,M2:N4,2)", "5\t1\n$5\t2", ""      => "not_rising"
  "VLOOKUP(B2,M2:N4,2)", "0\t1\n9\t2\n5\t3", "" => "not_rising"
  "VLOOKUP(B2,M2:N4,2,0)", "9\t1\n0\t2", ""     => "row 2: 2"
}
