import test_tabs { BrowserTab, css, open_tab }

import ./visitor {
  note_of, open_section, open_with, open_with_table, result, result_for, set_setting, shut_off,
}

with test_tabs

const rates = "$0\t15%\n$25,000\t12%\n$100,000\t10%\n"
const tiered = "=B2*VLOOKUP(B2,$M$2:$N$4,2)"
const asked = "Value of VLOOKUP(B2,$M$2:$N$4,2)"

test "a lookup with its table is a choice, and is no longer asked for" {
  tab = open_with_table(tiered, rates)
  tab.type("Name for M2:N4", "Rates")
  tab.reload()
  expect tab.value("Table for M2:N4") == rates
    and tab.is_visible("3 rows")
    and not tab.is_visible(asked)
  expect tab.texts(css(".overall")) == ["The result is B2 times Part A."]
  sentences: List<Text> = [
    "If B2 is at least $0 and B2 is under $25,000, use 15%, from row 1 of Rates.",
    "Otherwise, if B2 is at least $25,000 and B2 is under $100,000, use 12%, from row 2 of Rates.",
    "Otherwise, if B2 is at least $100,000 and B2 is a number, use 10%, from row 3 of Rates.",
    "Otherwise, no row of Rates matches, which gives the error #N/A.",
  ]
  expect tab.texts(css(".sentence")) == sentences
  expect tab.texts(css("#branch-1 .way")) == ["When B2 is at least $25,000 and under $100,000"]
  expect ["$24,999", "$25,000", "$100,000", "-$1"].map(typed => result_for(tab, "B2", typed))
    == ["$3,749.85", "$3,000", "$10,000", "#N/A"]

  note = note_of(tab)
  expect note.contains(
    "ITS TABLES\nM2:N4 (Rates):\n    $0\t15%\n    $25,000\t12%\n    $100,000\t10%\n\n"
  )
  expect sentences.all(sentence => note.contains(sentence))
}

test "a table's thresholds are charted, and can be tried" {
  tab = open_with_table(tiered, rates)
  open_section(tab, "Amounts")
  expect tab.texts(css(".tick")) == ["$0", "$25,000", "$100,000"]
  tab.click("Try B2 at exactly $25,000")
  expect tab.texts(css(".verdict")) == ["With these values $3,000 by outcome 2"]
}

test "a table whose first column doesn't rise isn't used, and the lookup is asked for" {
  tab = open_with_table(tiered, rates)
  tab.type("Table for M2:N4", "$0\t15%\n$100,000\t10%\n$25,000\t12%")
  why = "The table isn't used for VLOOKUP(B2,$M$2:$N$4,2), because its first column doesn't rise from each row to the next."
  expect tab.texts(css(".refusal")) == [why] and note_of(tab).contains(why)
  expect tab.count(css(".arm")) == 0 and result_for(tab, "B2", "$50") == "Not known"
  tab.type(asked, "10%")
  expect result(tab) == "$5"

  // That answer counts for nothing once the table can be used.
  tab.type("Table for M2:N4", rates)
  expect result(tab) == "$7.50" and tab.count(css(".refusal")) == 0
}

test "a table of 51 rows gets just its refusal, and one of 50 is used to its last row" {
  set_time_limit(120s)
  tab = open_with("=VLOOKUP(B2,M:N,2)")
  tab.paste("Table for M:N", List.filled_by(51, i => "{i}\t{i}k").join("\n"))
  expect tab.texts(css(".pasted .warning"))
    == ["The table isn't used for VLOOKUP(B2,M:N,2), because it has more than 50 rows."]
  tab.type("Table for M:N", List.filled_by(50, i => "{i}\t{i}").join("\n"))
  tab.type("Value of B2", "49")
  expect tab.texts(css(".verdict")) == ["With these values 49 by outcome 50"]
}

test "a table outlasts a change of formula, which can shut off its rows" {
  tab = open_with_table(tiered, rates)
  tab.type("Formula", "=IF(B2<25000,0,B2*VLOOKUP(B2,$M$2:$N$4,2))")
  expect tab.texts(css(".shut-off .sentence"))
    == ["If B2 is at least $0 and B2 is under $25,000, use 15%, from row 1 of M2:N4."]
  expect tab.has_text(css(".shut-off .remark"), "That depends on M2:N4.")
  expect not tab.screen().contains("Unreachable")

  tab.type("Formula", "=IF(B2<25000,0,B2*VLOOKUP(B2,$M$2:$N$4,3))")
  expect tab.texts(css(".refusal"))
    == ["The table isn't used for VLOOKUP(B2,$M$2:$N$4,3), because it has no such column."]
}

test "the first equal row wins, and IFERROR catches no match" {
  tab = open_with("=B2*IFERROR(VLOOKUP(C2,Rates!$A$2:$B$9,2,FALSE),5%)")
  tab.paste("Table for Rates!A2:B9", "State\t10%\nCounty\t8%\nstate\t12%")
  tab.type("Value of B2", "$1,000")
  expect ["STATE", "County", "City"].map(typed => result_for(tab, "C2", typed))
    == ["$100", "$80", "$50"]
  expect shut_off(tab) == ["3"] and tab.has_text(css(".shut-off .sentence"), "use 12%")
  expect tab.count(css(".unreachable")) == 0
}

test "a setting isn't a constant for a lookup's column, and other lookups take no table" {
  tab = open_with_table(tiered, rates)
  tab.type("Formula", "=VLOOKUP(B2,M2:N4,K1)+HLOOKUP(B2,P1:R2,2)+VLOOKUP(B2,\{1,2},2)")
  set_setting(tab, "K1", "2")
  expect tab.count(css(".pasted")) == 1 and tab.count(css(".arm")) == 0
  expect tab.has_text(css(".refusal"), "because the lookup's column isn't a constant.")
}

test "a table can be removed, and that can be undone" {
  tab = open_with_table(tiered, rates)
  tab.click("Remove the table for M2:N4")
  expect tab.is_visible(asked)
    and tab.count(css(".arm")) == 0
    and not note_of(tab).contains("TABLES")
  tab.click("Undo")
  expect tab.value("Table for M2:N4") == rates and tab.count(css(".arm")) == 4
}

test "a table goes wherever a friendly name does, even from the example" {
  tab = open_tab("/")
  tab.paste("Table for Rates!A2:B9", "Trust\t9%")
  expect tab.screen().contains("Funder's rate (Part A)")
  tab.click("Show the example")
  expect tab.value("Table for Rates!A2:B9") == ""
  tab.click("Back to my earlier formula")
  tab.type("Formula", "=VLOOKUP(C2,rates!$A$2:$B$9,2,0)")
  expect tab.texts(css(".sentence"))[0] == "If C2 is “Trust”, use 9%, from row 1 of rates!A2:B9."
  tab.click("Explain my own")
  tab.paste("Formula", "=VLOOKUP(C2,Rates!A2:B9,2,0)")
  expect tab.value("Table for Rates!A2:B9") == ""
}

test "work that was saved before there were settings and tables still opens" {
  tab = open_tab("/")
  tab.store(
    :local,
    "work",
    `{"formula":"=IF(OR(Cap>5),VLOOKUP(C2,F:G,2),0)","glossary":{"notes":{"CAP":{"name":"Limit","typed":"$9","extent":"one_cell"},"VLOOKUP(C2,F:G,2)":{"name":"","typed":"7%","extent":"unanswered"}}},"may_have_example_notes":false}`,
  )
  tab.reload()
  expect tab.texts(css(".sentence"))[0].starts_with("If Limit is over $5, use column 2")
  expect tab.texts(css(".verdict")) == ["With these values 7% by outcome 1"]
  expect not tab.is_checked("Cap is a setting") and tab.value("Table for F:G") == ""
}
