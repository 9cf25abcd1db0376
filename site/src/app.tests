import random
import test_tabs { BrowserTab, becomes_true, css, open_tab, role, wait }

import ./model/figures { one_of }
import ./views/visitor { marked, marked_by_keys, open_section, open_with }

with test_tabs

test "the example in README.md works as it's shown there" {
  tab = open_tab("/")
  tab.click("Explain my own")
  tab.paste("Formula", "=IF(B2>25000,B2*0.1,IF(B2>100000,B2*0.08,B2*0.15))")
  tab.type("Name for B2", "Direct cost")
  tab.type("Value of B2", "$150,000")
  expect tab.texts(css(".verdict")) == ["With these values $15,000 by outcome 1"]
  expect tab.texts(css(".taken .sentence"))
    == ["If Direct cost is over $25,000, use 10% of Direct cost."]
  open_section(tab, "Problems")
  expect tab.texts(css(".problems h3")) == ["Outcome 2 can never be reached"]
  expect tab.texts(css(".problems p")) == [
    "By the time the formula gets here, Direct cost is at most $25,000. So it's impossible that Direct cost is over $100,000.",
  ]
}

test "a formula is kept after a reload" {
  tab = open_with("=B2*2")
  tab.reload()
  expect tab.value("Formula") == "=B2*2" and tab.is_visible("5 characters")
}

test "the example's names don't stick to someone's own formula" {
  tab = open_with("=B7+C7")
  expect tab.texts(css(".overall")) == ["The result is B7 plus C7."]
}

test "someone's own name for a cell is kept, even if the example has the same one" {
  tab = open_with("=B7*2")
  tab.type("Name for B7", "Direct cost")
  tab.type("Formula", "=ROUND(B7*2,0)")
  expect tab.value("Name for B7") == "Direct cost"
}

test "clearing the page can be undone" {
  tab = open_with("=B2*2")
  tab.click("Explain my own")
  expect tab.is_visible("Paste a formula to begin") and tab.is_focused("Formula")
  tab.click("Explain my own")
  wait(1m)
  tab.click("Undo")
  expect tab.value("Formula") == "=B2*2"
}

fn open_with_undo_on_offer() -> BrowserTab {
  tab = open_with("=IF(OR(Fee>5),(B7+C7)*H1,VLOOKUP(C7,$M$2:$N$4,2,FALSE))")
  open_section(tab, "Copying")
  tab.click("Anchor as $H$1")
  expect tab.is_visible("Undo")
  tab
}

type Change = formula | value | setting | pasted_table | answer | own_row | threshold

test "any change to the work withdraws the offer of Undo" {
  set_time_limit(120s)
  tab = open_with_undo_on_offer()
  match each(Change.all) {
    :formula => tab.type("Formula", "=B7")
    :value => tab.type("Value of B7", "5")
    :setting => tab.click("H1 is a setting")
    :pasted_table => tab.paste("Table for M2:N4", "State\t10%")
    :answer => tab.click("One cell: Fee")
    :own_row => {
      tab.type("Its own row", "8")
      tab.press("enter")
    }
    :threshold => {
      open_section(tab, "Amounts")
      tab.click("Try Fee at exactly 5")
    }
  }

  expect not tab.is_visible("Undo")
}

test "looking around leaves the offer of Undo" {
  tab = open_with_undo_on_offer()
  tab.type("Rows down", "3")
  open_section(tab, "Problems")
  expect tab.is_visible("Undo")
}

test "a look at the example doesn't cost someone their work" {
  tab = open_with("=B2*2")
  tab.type("Name for B2", "Salary")
  tab.click("Show the example")
  wait(1m)
  tab.reload()
  tab.click("Back to my earlier formula")
  expect tab.value("Formula") == "=B2*2" and tab.value("Name for B2") == "Salary"
  expect not tab.is_visible("Back to my earlier formula")
}

type Errand = show_example | paste_over_example | try_example | go_back | reload | linger

test "every formula that isn't cleared or typed over can be brought back, with its names" {
  set_time_limit(120s)
  back = "Back to my earlier formula"
  tab = open_with("=Z1")
  tab.type("Name for Z1", "Cost 1")
  var entered: List<Text> = ["The result is Cost 1."]
  var rng = random.new(each(1, 2))
  for _ in 0..30 {
    match one_of(edit rng, Errand.all) {
      :show_example => tab.click("Show the example")
      :paste_over_example => {
        tab.click("Show the example")
        number = entered.size + 1
        tab.type("Formula", "=Z{number}")
        tab.type("Name for Z{number}", "Cost {number}")
        entered.push("The result is Cost {number}.")
      }
      :try_example => if tab.is_visible("Value of B7") { tab.type("Value of B7", "5") }
      :go_back => if tab.is_visible(back) { tab.click(back) }
      :reload => tab.reload()
      :linger => wait(1m)
    }
  }

  var seen = tab.texts(css(".overall"))
  for _ in entered {
    if tab.is_visible(back) { tab.click(back) }
    seen.append(tab.texts(css(".overall")))
  }

  expect entered.size > 1 and entered.all(it => seen.has(it))
}

test "two tabs share their work, and Undo in one can't erase what the other has done" {
  first = open_with("=B2*2")
  second = open_tab("/")
  first.click("Explain my own")
  second.paste("Formula", "=C3+1")
  expect becomes_true(1s, () => first.value("Formula") == "=C3+1")
  expect not first.is_visible("Undo")
}

test "a broken formula is marked, and is explained once it's mended" {
  tab = open_with("=IF(B2>1 C2,2)")
  expect tab.texts(role(:alert)).has("A comma, or a sign such as + or *, is missing before C2.")
  expect tab.texts(css(".ink-mistake")) == ["C2"] and tab.count(css(".arm")) == 0
  tab.type("Formula", "=IF(B2>1,C2,2)")
  expect tab.count(css(".ink-mistake")) == 0 and tab.count(css(".arm")) == 2
}

test "a formula that's half edited can still be finished, even after a reload" {
  tab = open_with("=IF(ISBLANK(),1,2)")
  tab.reload()
  tab.type("Formula", "=IF(ISBLANK(B2),1,2)")
  expect tab.texts(css(".sentence"))[0] == "If B2 is an empty cell, use 1."
}

test "the example has two unreachable outcomes" {
  tab = open_tab("/")
  expect tab.texts(css(".unreachable .outcome-number")) == ["4", "11"]
  expect tab.has_text(css(".lead"), "has 14 outcomes, and 2 of them can never be reached.")
}

test "whatever the pointer can find in the formula, the keyboard can" {
  set_time_limit(120s)
  tab = open_with("=IF(C2=7,IF(B2>50,2,IF(B2>100,3,4)),5)")
  for (title, targets) in [
    ("Decision tree", List.filled_by(5, id => css("#branch-{id}"))),
    ("Problems", List.filled(1, css(".problems h3"))),
    ("Constants", [2, 3, 4, 5, 7, 50, 100].map(it => css(".listing strong", text: "{it}"))),
  ] {
    open_section(tab, title)
    by_keys = marked_by_keys(tab)
    for target in targets {
      tab.hover(target)
      expect not marked(tab).is_empty() and by_keys.has(marked(tab))
    }
  }
}

test "every section fits a phone" {
  tab = open_tab("/")
  tab.resize(390, 800)
  for title in ["Decision tree", "Amounts", "Problems", "Constants", "Copying"] {
    open_section(tab, title)
    expect not tab.overflows_horizontally(css("html"))
  }
}

test "nothing that a person does at random breaks the page" {
  set_time_limit(120s)
  open_tab("/").run_random_steps(80)
}
