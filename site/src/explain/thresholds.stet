// Shows a threshold to the cent, if it's money that the page has worked out.
import ../formula/entry { Unit, show_amount, show_rounded }
import ../formula/evaluate { is_typed }
import ../formula/precision { to_cent }
import ../formula/settings { Settings }
import ../formula/syntax { Expr }
import ../logic/value { Amount }
import ./arms { has_outcomes }
import ./subjects { Catalog }

// Amounts that round to the same cent are under a cent apart, so any that are further needn't be
// rounded, which is slow. The second cent allows for the error in subtracting them.
const twin_distance = 0.02

// It's always marked, since the cent that's shown lies to one side of the threshold. It has its
// digits `in_full` if it couldn't otherwise be told from another.
pub type Rounded { cents: Text, in_full: Text? }

pub fn Rounded.in_words(self) -> Text {
  if @in_full is some(digits) { "{@cents} (rounded from {digits})" } else { "{@cents} (rounded)" }
}

pub fn Rounded.label(self) -> Text {
  if @in_full is some(digits) { "≈{@cents} ({digits})" } else { "≈{@cents}" }
}

// Returns none if the threshold is shown with all its digits.
pub fn rounded_threshold(
  catalog: Catalog,
  subject: Int,
  threshold: Amount,
  unit: Unit,
) -> Rounded? {
  cents = try show_rounded(threshold, unit)
  var has_twin = false
  for written in catalog.written {
    if written.comparison.subject != subject { continue }
    :amount(_, other) = written.comparison.check else continue
    if other == threshold {
      if written.expr.operands.any(side => quotes(side, threshold, catalog.settings)) {
        return none
      }
    } else if (other - threshold).abs() < twin_distance and to_cent(other) == to_cent(threshold) {
      has_twin = true
    }
  }

  Rounded { cents, in_full: if has_twin { show_amount(threshold, unit) } else { none } }
}

// Whether it gives this amount just as someone typed it, or picks it from among such figures.
fn quotes(expr: Expr, amount: Amount, settings: Settings) -> Bool {
  if is_typed(expr) { return settings.value_of(expr) == some(:number(amount)) }
  if not (has_outcomes(expr) or expr.picks_extreme()) { return false }
  expr.operands.any(operand => quotes(operand, amount, settings))
}
