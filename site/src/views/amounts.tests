import test_tabs { BrowserTab, css, open_tab }

import ./visitor { open_with }

with test_tabs

// The thresholds are a quarter, a half and three quarters of the way along.
fn open_tiers() -> BrowserTab {
  tab = open_with("=IF(B2>900,1,IF(B2<50,2,IF(B2>2000,3,4)))")
  tab.click("Amounts")
  tab
}

fn place(tab: BrowserTab, selector: Str) -> Text {
  (tab.attribute(css(selector), "style") else "").replace(" ", "").trim_suffix(";")
}

test "each bar runs between its thresholds, and its ends say whether it includes them" {
  tab = open_tiers()
  expect tab.texts(css(".tick")) == ["50", "900", "2,000"]
  expect place(tab, ".lane:nth-child(2) .bar") == "left:50%;right:0%"
  expect place(tab, ".lane:nth-child(3) .bar") == "left:0%;right:75%"
  expect tab.texts(css(".lane:nth-child(4) .track")) == ["Unreachable"]
  expect place(tab, ".lane:nth-child(5) .bar") == "left:25%;right:50%"
  expect tab.texts(css(".bar .amount")) == ["900", "50", "50", "900"]
  expect tab.count(css(".bar .included")) == 2
    and tab.count(css(".lane:nth-child(5) .included")) == 2
}

test "sliding visits every threshold, and every stretch between them" {
  tab = open_tiers()
  var seen = List<Text>()
  for stop in reverse 0..=6 {
    tab.type("Slide B2", "{stop}")
    seen.push("{tab.value("Value of B2")} to {tab.texts(css(".taken .outcome-number")).join("+")}")
  }

  expect seen
    == ["2,200 to 1", "2,000 to 1", "1,000 to 1", "900 to 4", "500 to 4", "50 to 4", "45 to 2"]
}

test "a threshold can be tried exactly, and the needle stands on it" {
  tab = open_tiers()
  tab.click("Try B2 at exactly 900")
  expect place(tab, ".taken .needle") == "left:50%"
  tab.type("Value of B2", "900.01")
  expect place(tab, ".taken .needle") == "left:62.5%"
}

test "when a difference just misses its threshold, the needle agrees with the outcome" {
  tab = open_with("=IF(B2-C2>=500,1,2)")
  tab.type("Value of B2", "$33,000.20")
  tab.type("Value of C2", "$32,500.20")
  tab.click("Amounts")
  expect tab.texts(css(".verdict")) == ["With these values 2 by outcome 2"]
  expect tab.texts(css(".taken .outcome-number")) == ["2"]
  expect place(tab, ".taken .needle") == "left:25%"
}

test "a lane says what else its outcome needs" {
  tab = open_tab("/")
  tab.click("Amounts")
  expect tab.texts(css(".lane:nth-child(9) small")) == ["Funder is “State” or “County”"]
  tab.type("Formula", `=IF(C2="x",1,2)`)
  expect tab.is_visible("This formula doesn't compare any amounts, so there's nothing to chart.")
}

test "each amount has its own chart, and the choice survives its going away" {
  tab = open_with("=IF(C2>H1,1,IF(B2<5,2,IF(B2<9,3,4)))")
  tab.click("Amounts")
  expect tab.texts(css(".tick")) == ["5", "9"]
  tab.click("C2 against H1")
  expect tab.texts(css(".tick")) == ["H1"]
  expect place(tab, ".lane:nth-child(2) .bar") == "left:50%;right:0%"
  tab.click("Show the example")
  expect tab.texts(css(".chart h3")) == ["Direct cost"]
}

test "an outcome with two ways in has a bar for each" {
  tab = open_with(`=IF(OR(AND(C2="x",B2<5),AND(C2="y",B2>9)),1,2)`)
  tab.click("Amounts")
  expect tab.texts(css(".lane:nth-child(2) .amount")) == ["5", "9"]
  expect tab.count(css(".lane:nth-child(2) .bar")) == 2
  expect tab.texts(css(".lane:nth-child(2) small")) == ["Depending on the other cells"]
}

// A lane from left to right. ● is a filled dot, ○ is a hollow one, and → is an end with no bound.
fn picture(tab: BrowserTab, outcome: Int) -> Text {
  lane = ".lane:nth-child({outcome + 1})"
  var bars = List<Text>()
  for from_end in reverse 1..=tab.count(css("{lane} .bar")) {
    bar = "{lane} .bar:nth-last-child({from_end})"
    var ends = ""
    for position in 1..=2 {
      for (kind, mark) in [(".arrow", "→"), (".dot.included", "●"), (".dot:not(.included)", "○")] {
        ends.add(mark.repeat(tab.count(css("{bar} > {kind}:nth-child({position})"))))
      }
    }

    bars.push(ends)
  }

  bars.join(" ")
}

// For each sign, its mirror image, the two outcomes' lanes, and the outcome that the threshold
// takes.
const drawings: List<(Text, Text, Text, Text, Int)> = [
  ("<", ">", "→○", "●→", 2),
  ("<=", ">=", "→●", "○→", 1),
  ("=", "=", "●", "→○ ○→", 1),
  ("<>", "<>", "→○ ○→", "●", 2),
  (">=", "<=", "●→", "→○", 1),
  (">", "<", "○→", "→●", 2),
]

test "for every sign and kind of threshold, a click lights the lane that has the filled dot" {
  set_time_limit(120s)
  (written, typed, shown) = each(
    ("-1234.5", "$1", "-$1,234.50"),
    ("0.125", "", "0.125"),
    ("1.1%", "", "1.1%"),
    ("DATE(2024,2,29)", "", "2024-02-29"),
  )
  tab = open_tiers()
  for (sign, mirror, first, second, taken) in drawings {
    for test in ["B2{sign}{written}", "{written}{mirror}B2"] {
      tab.type("Formula", "")
      tab.paste("Formula", "=IF({test},1,2)")
      tab.type("Value of B2", typed)
      expect [picture(tab, 1), picture(tab, 2)] == [first, second]
      expect tab.texts(css(".bar .amount")).all(label => label == shown)
      tab.click("Try B2 at exactly {shown}")
      expect tab.value("Value of B2") == shown
      expect tab.texts(css(".taken .outcome-number")) == ["{taken}"]
    }
  }
}
