import ../formula/entry { write_entry }
import ../model/bridge { with_b2 }
import ./tree { Tree }

fn verdict_on(formula: Str, typed: Str) -> Verdict {
  (tree, glossary) = (Tree(formula), with_b2(typed))
  verdict(Speaker { tree, glossary })
}

test "a typed error acts as it would if it were written in the formula" {
  code = each("#N/A", "#DIV/0!", "#VALUE!", "#REF!", "#NAME?", "#NUM!", "#NULL!")
  for formula in [
    "B2", "B2&1", "IF(B2>5,1,2)", "IFERROR(B2,7)", "IFNA(B2,7)", "ISTEXT(B2)", "MAX(B2,1)",
  ] {
    expect verdict_on(formula, " {code.lower_ascii()}")
      == verdict_on(formula.replace("B2", code), "")
  }

  expect not is_failed_number(code)
  expect verdict_on("ISTEXT(B2)", write_entry(:text(code), :plain)).result == "TRUE"
}

test "a choice in IFERROR's second part is made only after an error" {
  formula = "IFERROR(10/B2,IF(C2>5,7,8))"
  expect verdict_on(formula, "2") == Verdict { result: "5", remark: "" }
  expect verdict_on(formula, "0") == Verdict { result: "8", remark: "by outcome 2" }
}
