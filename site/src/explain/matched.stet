// Sees through a test that's only matched with TRUE or FALSE, as in SWITCH(TRUE,B2>5,…).
import ../formula/syntax { Expr }

// Returns which of its two sides is the inner test, and the answer that's wanted of that.
pub fn matched_test(test: Expr) -> (Int, Bool)? {
  if test.form is not :comparison(:equal | :not_equal) { return none }
  side = try test.operands.find_where(operand => gives_truth(operand))
  (side, (try written_truth(test.operands[1 - side])) == (test.form is :comparison(:equal)))
}

// B2=TRUE isn't the same test as B2, since a 5 passes only the second.
fn gives_truth(expr: Expr) -> Bool {
  expr.form is :comparison(_)
    | :call("AND" | "OR" | "NOT" | "ISBLANK" | "ISNUMBER" | "ISTEXT" | "ISERROR" | "ISNA")
}

fn written_truth(expr: Expr) -> Bool? {
  match expr.form {
    :truth(truth) => truth
    :call("TRUE") => true
    :call("FALSE") => false
    else => none
  }
}
