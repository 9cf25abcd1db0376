import ../formula/address

fn picture(before: Str, after: Str) -> List<Text> {
  footprint = Footprint(address.parse(before) else panic("it's a reference"), address.parse(after))
  List.filled_by(footprint.rows.size, row => {
    cells = List.filled_by(
      footprint.columns.size,
      column => Text([".", "-", "=", "+"][Int(footprint.coverage(row, column))]),
    )
    "{footprint.rows[row].map(number => "{number}") else "…"} {cells.join("")}"
  })
}

expect picture("K2", "K3") == ["1 ...", "2 .-.", "3 .+.", "4 ..."]

expect picture("A1:B99", "A2:B100")
  == ["1 --.", "2 ==.", "3 ==.", "… ==.", "98 ==.", "99 ==.", "100 ++.", "101 ..."]

expect picture("A1", "#REF!") == ["1 -.", "2 .."]
