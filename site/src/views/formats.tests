// Amounts and dates can be pasted or typed as a sheet shows them.
import test_tabs { css }

import ./visitor { lookup, note_of, open_with, open_with_table, result_for, set_setting, shut_off }

with test_tabs

test "a table's dates are read month first, and the page says so" {
  pasted = "Ford\t6/30/2025\nNSF\t9/30/2025"
  tab = open_with_table("=IF({lookup}>=DATE(2025,7,1),\"open\",\"closed\")", pasted)
  expect ["Ford", "NSF"].map(it => result_for(tab, "C2", it)) == ["“closed”", "“open”"]
  expect shut_off(tab).is_empty() and tab.count(css(".pasted .warning")) == 0

  remark = "Dates with slashes are read month first, so 6/30/2025 is 2025-06-30."
  expect tab.texts(css(".pasted .month-first")) == [remark] and note_of(tab).contains(remark)
  expect tab.value("Table for M2:N4") == pasted
}

test "a date in a setting or a value to try is read month first, and the page says so" {
  tab = open_with("=IF(A2>=$M$1,1,2)")
  set_setting(tab, "M1", "7/1/2025")
  expect ["12/1/2025", "2025-07-01", "6/30/2025"].map(it => result_for(tab, "A2", it))
    == ["1", "1", "2"]
  expect tab.texts(css(".cells .month-first"))
    == ["Read month first, as 2025-06-30.", "Read month first, as 2025-07-01."]
  expect tab.count(css(".cells .warning")) == 0
  expect tab.value("Value of M1") == "7/1/2025" and tab.value("Value of A2") == "6/30/2025"
  expect note_of(tab).contains("M1: 7/1/2025\nRead month first, as 2025-07-01.\n")
}

test "a table can be in Accounting format" {
  tab = open_with_table("=B2+{lookup}", "Staff\t $25.00 \nVolunteer\t $-   \nRefund\t $ (5.00)")
  roles = ["Staff", "Volunteer", "Refund"]
  tab.type("Value of B2", "$1,000")
  expect roles.map(it => result_for(tab, "C2", it)) == ["$1,025", "$1,000", "$995"]
  expect tab.count(css(".pasted .warning")) == 0 and tab.count(css(".month-first")) == 0

  tab.type("Formula", "=IF({lookup}>0,\"paid\",\"unpaid\")")
  expect roles.map(it => result_for(tab, "C2", it)) == ["“paid”", "“unpaid”", "“unpaid”"]
  expect shut_off(tab).is_empty()
}

test "a table's thresholds can be in Accounting format" {
  tab = open_with_table(
    "=B2*VLOOKUP(B2,$M$2:$N$4,2,TRUE)",
    " $-   \t15%\n $25,000.00 \t12%\n $100,000.00 \t10%",
  )
  expect ["$10,000", "$25,000"].map(it => result_for(tab, "B2", it)) == ["$1,500", "$3,000"]
  expect tab.count(css(".pasted .warning")) == 0
}

test "a value to try can be in Accounting format" {
  tab = open_with("=B2*2")
  expect ["($500)", "(500)", "£-"].map(it => result_for(tab, "B2", it))
    == ["-$1,000", "-1,000", "£0"]
}

test "one warning names the rows that are read as text" {
  tab = open_with_table("={lookup}", "Ford\t30/6/2025\nNSF\t9/30/2025\nGates\t30-Jun-25")
  warning = "Read as text in rows 1 and 3. For a number, write $1,500, 5% or 2025-06-30."
  expect tab.texts(css(".pasted .warning")) == [warning] and note_of(tab).contains(warning)
  tab.type("Table for M2:N4", "Federal\t26%\nState\t10%")
  expect tab.count(css(".pasted .warning")) == 0
}

test "a lookup inside LET doesn't silence the warning for another" {
  tab = open_with_table("=LET(x,1,{lookup})+{lookup}", "Ford\t5\nGates\t25k")
  expect tab.count(css(".refusal")) == 1 and tab.screen().contains("Read as text in row 2.")
}

test "what isn't a real date with a four-digit year stays text" {
  tab = open_with("=ISTEXT(B2)")
  expect result_for(tab, "B2", each("2/30/2025", "6/30/25")) == "TRUE"
  expect tab.texts(css(".cells .warning"))
    == ["Read as text. For a number, type $1,500, 5% or 2025-06-30."]
  expect tab.count(css(".month-first")) == 0
}
