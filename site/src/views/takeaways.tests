import test_tabs
import ./visitor { open_section, open_with }

with test_tabs

test "the mended formula can be copied" {
  tab = open_with("=(B7+C7)*H1")
  open_section(tab, "Copying")
  tab.click("Anchor as $H$1")
  tab.click("Copy")
  expect tab.copied() == "=(B7+C7)*$H$1"
}

test "the handover note has the whole explanation" {
  tab = open_with("=IF(B7>5,IF(B7<2,9,C7*H1),0)")
  tab.type("Name for B7", "Hours")
  tab.click("Save a handover note")
  expect tab.downloads()[0].text() == """
    THE FORMULA
    =IF(B7>5,IF(B7<2,9,C7*H1),0)

    ITS CELLS
    B7: Hours

    HOW IT DECIDES
    If Hours is over 5:
        (1) If Hours is under 2, use 9. [Unreachable]
        (2) Otherwise, use C7 times H1.
    (3) Otherwise, use 0.

    PROBLEMS
    Outcome 1 can never be reached. By the time the formula gets here, Hours is over 5. So it's impossible that Hours is under 2.

    BURIED CONSTANTS
    2: Threshold for Hours
    5: Threshold for Hours
    9: Fixed result

    IF IT'S COPIED DOWN A ROW
    H1 becomes H2

    """
}

test "there's no note for a formula that can't be read" {
  expect open_with("=IF(").is_disabled("Save a handover note")
}
