// Short lists of things that someone might write, each with what it means.

// Ways to write a test whose answer is fixed.
pub const fixed_tests: List<(Text, Bool)> = [
  ("TRUE", true), ("true()", true), ("1", true), ("-1", true), ("1=1", true), ("NOT(FALSE)", true),
  ("FALSE", false), ("FALSE()", false), ("0", false), ("0%", false), ("1=2", false),
]

// Digits with one comma among them, and whether that could mark thousands.
pub fn with_one_comma() -> List<(Text, Bool)> {
  wholes = [("0", false), ("01", false), ("1", true), ("25", true), ("100", true), ("1000", false)]
  wholes.flat_map(
    ((whole, could_lead)) => ["5", "50", "000", "125", "1250"].map(
      rest => ("{whole},{rest}", could_lead and rest.size == 3)
    )
  )
}
