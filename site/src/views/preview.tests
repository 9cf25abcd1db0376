import random
import test_tabs { BrowserTab, css }

import ../model/references { any_with_references, text_of }
import ./visitor { note_of, open_section, open_with, set_setting }

with test_tabs

fn open_preview() -> BrowserTab {
  tab = open_with("=(B7+C7)*H1+$H$2+SUM(D$2:D7)")
  open_section(tab, "Copying")
  tab
}

test "a copy one row down moves all but the anchors" {
  tab = open_preview()
  tab.type("Name for H1", "Rate")
  tab.type("Name for H2", "Fee")
  expect tab.is_visible("Copying 2") and tab.is_visible("The copy would read Fee in its place.")
  expect tab.texts(css(".copy")) == ["=(B8+C8)*H2+$H$2+SUM(D$2:D8)"]
  expect tab.texts(css(".worries h3")) == ["Rate Drifts", "D$2:D7 Changes size"]
  expect tab.texts(css(".listing .badge"))
    == ["Follows its row", "Follows its row", "Drifts", "Stays put", "Changes size"]
  expect tab.count(css(".sheet .cell-lost")) == 1 and tab.count(css(".sheet .cell-gained")) == 2
  expect tab.count(css(".sheet .cell-kept")) == 6
  expect tab.texts(css(".worries li:first-child .heading")).join("") == "GHI123"
  expect tab.texts(css(".listing td:nth-child(2)")) == ["B8", "C8", "H2", "$H$2", "D$2:D8"]
}

test "a copy can go any way, and a distance that's left empty is no distance" {
  tab = open_preview()
  tab.type("Rows down", "-1")
  tab.type("Columns right", "2")
  expect tab.texts(css(".copy")) == ["=(D6+E6)*#REF!+$H$2+SUM(F$2:F6)"]
  tab.type("Rows down", "")
  expect tab.texts(css(".copy")) == ["=(D7+E7)*J1+$H$2+SUM(F$2:F7)"]
}

test "a wrong guess at the formula's row can be corrected, until another is pasted" {
  tab = open_preview()
  tab.type("Its own row", "1")
  tab.press("enter")
  expect tab.texts(css(".worries code")) == ["B7 → B8", "C7 → C8", "D$2:D7 → D$2:D8"]
  tab.type("Formula", "=A3*2")
  expect tab.value("Its own row") == "" and tab.count(css(".worries li")) == 0
}

test "anchoring stops a drift and keeps the name, and can be undone" {
  tab = open_preview()
  tab.type("Name for H1", "Rate")
  tab.click("Anchor as $H$1")
  tab.click("Anchor as $D$2:$D$7")
  expect tab.texts(css(".copy")) == ["=(B8+C8)*$H$1+$H$2+SUM($D$2:$D$7)"]
  expect tab.value("Name for H1") == "Rate"
  tab.click("Undo")
  expect tab.value("Formula") == "=(B7+C7)*$H$1+$H$2+SUM(D$2:D7)"
}

test "Undo is withdrawn once it would lose something that was typed since" {
  tab = open_preview()
  tab.click("Anchor as $H$1")
  expect tab.is_visible("Undo")
  tab.type("Name for H1", "Rate")
  expect not tab.is_visible("Undo")
}

// The page runs white space together when it shows text.
fn squeezed(text: Str) -> Text { text.replace("\u{a0}", "").words().list().join("") }

test "the page shows the right copy of a made-up formula, in every direction" {
  set_time_limit(120s)
  var rng = random.new(1)
  tab = open_preview()
  for (down, right) in [(2, 3), (-2, 3), (2, -3), (-2, -3), (-1, 0), (0, -1)] {
    pieces = any_with_references(edit rng)
    tab.type("Formula", "")
    tab.paste("Formula", text_of(pieces))
    tab.type("Rows down", "{down}")
    tab.type("Columns right", "{right}")
    expect squeezed(tab.texts(css(".copy"))[0])
      == squeezed(text_of(pieces.map(piece => piece.copied(down, right))))
  }
}

test "when two rows tie, neither is taken for the formula's own" {
  tab = open_with("=H1*B7")
  open_section(tab, "Copying")
  expect tab.texts(css(".copy")) == ["=H2*B8"]
  expect tab.texts(css(".listing .badge")) == ["May drift", "May drift"]
  expect tab.is_visible("Copying 2") and tab.count(css(".worries button")) == 0
}

test "a tied row is chosen at one press, or another is typed, and the note follows" {
  tab = open_with("=H1*B7")
  open_section(tab, "Copying")
  expect tab.texts(css(".question button")) == ["Row 1", "Row 7"]
  expect note_of(tab)
    .ends_with("It could be 1 or 7.\nH1 becomes H2 [May drift]\nB7 becomes B8 [May drift]\n")
  tab.type("Its own row", "3")
  tab.press("enter")
  expect tab.texts(css(".listing .badge")) == ["Drifts", "Drifts"]
  tab.click("Row 7")
  expect tab.texts(css(".listing .badge")) == ["Drifts", "Follows its row"]
  expect note_of(tab).ends_with("DOWN A ROW\nH1 becomes H2\n")
  tab.click("Anchor as $H$1")
  expect tab.value("Formula") == "=$H$1*B7"
}

test "a guess with no tie asks nothing" {
  tab = open_with("=B2*C2*H1")
  open_section(tab, "Copying")
  expect tab.count(css(".question")) == 0 and tab.texts(css(".worries h3")) == ["H1 Drifts"]
}

test "half a row isn't taken for no distance at all" {
  tab = open_with("=B2*C2*H1")
  open_section(tab, "Copying")
  tab.type("Rows down", "11.5")
  expect tab.count(css(".listing .badge")) == 0
  expect tab.is_visible("“Rows down” has to be a whole number.")
}

test "there's a copy and a verdict just when the distance is a whole number that fits a sheet" {
  set_time_limit(120s)
  (label, furthest) = each(("Rows down", 1_048_575), ("Columns right", 16_383))
  tab = open_preview()
  for size in [0, 11, furthest, furthest + 1, 2_000_000] {
    for (frame, is_whole) in [("_", true), ("-_", true), ("_.5", false), ("-_.001", false)] {
      tab.type(label, frame.replace("_", "{size}"))
      is_usable = is_whole and size <= furthest
      for shown in [".copy", ".listing .badge", ".worries"] {
        expect (tab.count(css(shown)) > 0) == is_usable
      }

      expect tab.texts(css(".alert")).any(it => it.contains(label)) != is_usable
    }
  }
}

test "the note describes the page's copy, or says that it's describing one a row down" {
  set_time_limit(120s)
  tab = open_with("=B2*C2*H1")
  open_section(tab, "Copying")
  tab.type("Rows down", "2000000")
  expect tab.texts(css(".alert"))
    == ["“Rows down” is further than a sheet goes, which is 1,048,575 either way."]
  expect note_of(tab).ends_with("so this describes a copy one row down.\nH1 becomes H2\n")
  tab.type("Rows down", "2")
  expect tab.texts(css(".copy")) == ["=B4*C4*H3"]
  expect note_of(tab).ends_with("IF IT'S COPIED DOWN 2 ROWS\nH1 becomes H3\n")
  tab.type("Rows down", "")
  expect tab.texts(css(".copy")) == ["=B2*C2*H1"]
  expect note_of(tab).ends_with("IF IT'S COPIED DOWN A ROW\nH1 becomes H2\n")
  tab.type("Columns right", "0.5")
  tab.type("Formula", "=B2*C2")
  expect note_of(tab).ends_with("a copy one row down.\nNo reference drifts.\n")
}

test "what isn't a number at all isn't taken for an empty box, and can still be finished" {
  tab = open_preview()
  tab.type("Rows down", "")
  tab.press_in("Rows down", "-")
  expect tab.is_visible("“Rows down” has to be a whole number.") and tab.count(css(".copy")) == 0
  tab.press("2")
  expect tab.texts(css(".copy")) == ["=(B5+C5)*#REF!+$H$2+SUM(D$2:D5)"]
}

test "a call may have a space before its bracket, which the copy keeps" {
  tab = open_with("=IF (B2>5, SUM ($C$2:$C$9), 2)")
  expect tab.count(css(".outcome")) == 2
  expect note_of(tab).contains("(1) If B2 is over 5, use the total of C2:C9.")
  open_section(tab, "Copying")
  expect tab.texts(css(".copy")) == ["=IF (B3>5, SUM ($C$2:$C$9), 2)"]
}

test "a setting doesn't count toward guessing the row, unless it has no value" {
  tab = open_with("=H1*B7")
  open_section(tab, "Copying")
  set_setting(tab, "H1", "10%")
  expect tab.count(css(".question")) == 0
  expect tab.texts(css(".listing .badge")) == ["Drifts", "Follows its row"]
  expect note_of(tab).ends_with("DOWN A ROW\nH1 becomes H2\n")
  tab.type("Value of H1", "")
  expect tab.count(css(".question")) == 1
}

test "a setting drifts even in the formula's own row, and is still one once it's anchored" {
  tab = open_with("=B7*H7")
  open_section(tab, "Copying")
  set_setting(tab, "H7", "10%")
  expect tab.texts(css(".worries h3")) == ["H7 Drifts"] and note_of(tab).contains("H7 becomes H8")
  tab.click("Anchor as $H$7")
  expect tab.value("Formula") == "=B7*$H$7" and tab.is_checked("H7 is a setting")
  expect tab.count(css(".worries li")) == 0

  tab.type("Formula", "=B7*H7")
  tab.click("H7 is a setting")
  expect tab.texts(css(".listing .badge")) == ["Follows its row", "Follows its row"]
}

test "a setting drifts while rows tie, and in a copy to the side" {
  tab = open_with("=B2*B7*H7")
  open_section(tab, "Copying")
  set_setting(tab, "H7", "10%")
  tab.type("Rows down", "0")
  tab.type("Columns right", "1")
  expect tab.texts(css(".listing .badge")) == ["May drift", "May drift", "Drifts"]
  expect tab.is_visible("Anchor as $H$7")
}
