import unicode

import ./address
import ./entry { decimal }
import ./reference { Reference }
import ./syntax { Expr }

// Spells an expression so that anchors, capitals, spaces and spare brackets make no difference. The
// page knows by this that $B$2 in one place is b2 in another.
pub fn standard_spelling(expr: Expr) -> Text {
  var inside = List<Text>()
  for operand in expr.operands { inside.push(standard_spelling(operand)) }

  match expr.form {
    :number(amount) => decimal(amount)
    :text(text) => "\"{text.replace("\"", "\"\"")}\""
    :truth(truth) => if truth { "TRUE" } else { "FALSE" }
    :error(written) => written
    :array(dividers) => {
      for i, divider in dividers { inside[i].add(divider) }

      "\{{inside.join("")}}"
    }
    :omitted => ""
    :reference(reference) => reference_spelling(reference)
    :name(name, _) => unicode.upper(name)
    :negative => "(-{inside[0]})"
    :percent => "{inside[0]}%"
    :arithmetic(sign) => "({inside.join(sign.symbol)})"
    :comparison(operator) => "({inside.join(operator.symbol)})"
    :call(name) => "{name}({inside.join(",")})"
    :pasted(cell) => "row {cell.row} of {cell.range}"
    :no_match(range) => "no row of {range}"
    :taken => "taken({inside[0]})"
    :is_amount => "is an amount({inside[0]})"
  }
}

pub fn reference_spelling(reference: Reference) -> Text { unicode.upper(address.plain(reference)) }
