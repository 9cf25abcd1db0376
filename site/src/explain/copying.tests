import random

import ../formula/parser { parse }
import ../formula/reference { Distance }
import ../model/references { Address, Piece, any_distance, any_with_references, text_of }

fn copy_of(formula: Str, rows: Distance, columns: Distance = 0) -> Text {
  all_moves = moves(parse(formula), Offset { rows, columns }, :unknown)
  copied_formula(formula, all_moves).map(stretch => stretch.text).join("")
}

fn fates(formula: Str, rows: Distance, columns: Distance = 0) -> List<Fate> {
  expr = parse(formula)
  moves(expr, Offset { rows, columns }, likely_row(expr)).map(it => it.fate)
}

test "only references change in a copy" {
  expect copy_of(`=IF( A1="A1 é", LOG10($a$1), 'Q1'!A1:A$9 )`, 1)
    == `=IF( A2="A1 é", LOG10($a$1), 'Q1'!A2:A$9 )`
  expect copy_of("=A1+A$1", -1) == "=#REF!+A$1"
}

test "rarer kinds of reference move too, and none is hidden by what's around it" {
  expect copy_of("=@A1:A$9+@'Q 1'!$B2", 1, columns: 1) == "=@B2:B$9+@'Q 1'!$B3"
  expect copy_of("=SUM(A2:2)+SUM(A2:$2)", 1, columns: 1) == "=SUM(B3:3)+SUM(B3:$2)"
  expect copy_of("=T[a'[b]+A1+T[c']d]", 1) == "=T[a'[b]+A2+T[c']d]"
  expect copy_of(`=COUNTIF(A1,{"}","B2"})+#REF!A1:B2`, 1) == `=COUNTIF(A2,{"}","B2"})+#REF!A1:B2`
}

test "references between braces move, as they do in Google Sheets" {
  expect copy_of("=VLOOKUP(A7,\{C2:C9,$B$2:B9},2,0)", 1) == "=VLOOKUP(A8,\{C3:C10,$B$2:B10},2,0)"
}

test "whatever is anchored is written the same in any copy" (rows: u8, columns: u8) {
  (row, column) = (Int(rows) + 5, address.column_name(Int(columns) + 3))
  expect copy_of("$C$5+$C5+C$5+SUM($C$5:C5)", rows, columns: columns)
    == "$C$5+$C{row}+{column}$5+SUM($C$5:{column}{row})"
}

test "a reference to the formula's own row isn't a worry" {
  formula = "H1*H1*H1+B7+SUM(C7:D7)+H$1+SUM(B$2:B7)+SUM(E:E)+SUM(A6:A8)"
  expect fates(formula, 1) == [:drifts, :follows, :follows, :stays, :stretches, :stays, :drifts]
  expect fates("B7+C7+H1", -1, columns: 1) == [:sidesteps, :sidesteps, :breaks]
}

expect fates("B2*Rates!B2", 1) == [:follows, :drifts]
expect likely_row(parse("H10*B2")) == :tied([2, 10])
expect likely_row(parse("Rates!B2*$C$3")) is :unknown

test "a tie leaves just those verdicts open that some answer would change" {
  formula = "B2*C2+B7*C7+H1+$H$2+Rates!B7+SUM(B$2:B7)+SUM(A6:A8)"
  expect fates(formula, 1)[..5].all(fate => fate is :may_drift)
  expect fates(formula, 1)[5..] == [:stays, :drifts, :stretches, :drifts]
  expect fates("H1*B7", -1) == [:breaks, :may_drift]
}

test "anchoring changes every place where that reference is, and no other" {
  formula = "=K2+K20+k2+$K2"
  expect with_anchor(formula, moves(parse(formula), Offset { rows: 1 }, :unknown)[0])
    == "=$K$2+K20+$K$2+$K2"
}

test "in any copy, every $ keeps its place, the other parts move, and no other text changes" (
  seed: u32,
) {
  var rng = random.new(seed)
  (pieces, down, right) =
    (any_with_references(edit rng), any_distance(edit rng), any_distance(edit rng))
  expect copy_of(text_of(pieces), down, columns: right)
    == text_of(pieces.map(piece => piece.copied(down, right)))
}

test "anchoring any reference adds its dollars, and changes no other text" (seed: u32) {
  var rng = random.new(seed), addresses = List<Address>()
  pieces = any_with_references(edit rng)
  for piece in pieces {
    if piece is :address(found, _) and not addresses.has(found) { addresses.push(found) }
  }

  all_moves = moves(parse(text_of(pieces)), Offset { rows: 1 }, :unknown)
  expect all_moves.size == addresses.size
  for i, chosen in addresses {
    anchored = Piece.address(chosen.with_dollars(), false)
    mended =
      pieces.map(it => if it is :address(found, _) and found == chosen { anchored } else { it })
    expect with_anchor(text_of(pieces), all_moves[i]) == text_of(mended)
  }
}

test "no verdict depends on the order of the terms, and only a clear winner's row is harmless" (
  seed: u32,
) {
  var rng = random.new(seed), rows = List<Int>()
  for _ in 0..1 + rng.below(6) { rows.push(5 + rng.below(3)) }

  cells = List.filled_by(rows.size, i => "{address.column_name(i + 2)}{rows[i]}")
  for (down, right) in [(1, 0), (0, 1), (-2, -1)] {
    given = fates(cells.join("*"), down, columns: right)
    expect given == fates(cells.reversed().join("*"), down, columns: right).reversed()
    for i, row in rows {
      is_winner = rows.all(
        other => other == row or rows.count(it => it == other) < rows.count(it => it == row)
      )
      expect given[i].is_worrying != is_winner
    }
  }
}
