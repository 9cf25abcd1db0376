import random

import ../model/author { comparison_signs }
import ../model/figures { one_of }
import ../model/formats { any_shown, doubtful }
import ./glossary { Glossary, Note }
import ./limits { ways_to }
import ./number_line { number_lines }
import ./tree { Tree }
import ./verdict { verdict }
import ./witness { values_leading_to }

const one_row_down = Distances.usable(Offset { rows: 1 })

const functions = """
  IF IFS SWITCH IFERROR IFNA AND OR NOT TRUE FALSE NA ISBLANK ISNUMBER ISTEXT ISERROR ISNA SUM MIN
  MAX AVERAGE ABS INT ROUND ROUNDUP ROUNDDOWN DATE TODAY UPPER LOWER TRIM VLOOKUP HLOOKUP MATCH
  COUNTIF SUMIFS LET LAMBDA MyMacro
  """

test "a call with any number of parts is either refused or explained in full" {
  set_time_limit(120s)
  name = each(functions.words().list())
  for count in 0..=4 {
    for part in ["", "B2", "B2:B9", "5", "B2>5"] {
      call = "{name}({List.filled(count, Text(part)).join(",")})"
      for formula in [call, "IF({call},1,2)", "IF(OR({call}>5),{call})", "SWITCH(TRUE,{call},1)"] {
        explain_or_refuse(formula)
      }
    }
  }
}

fn explain_or_refuse(formula: Str) {
  tree = Tree(formula) catch problem {
    expect problem.message.contains(" takes ")
    return
  }

  glossary = Glossary {}
  speaker = Speaker { tree, glossary }
  expect handover_note(speaker, :unknown, one_row_down).contains("HOW IT DECIDES")
  expect not verdict(speaker).result.is_empty()
  expect number_lines(tree).all(line => not line.title(speaker).is_empty())
  for branch in tree.branches {
    expect ways_to(speaker, branch).is_empty() == branch.is_unreachable()
    expect values_leading_to(speaker, branch) is none or not branch.is_unreachable()
  }
}

fn dollars(cents: Int) -> Text { "{cents / 100}.{(cents % 100).zero_pad(2)}" }

test "an answer that isn't the one on paper is warned of, and a miss by a cent isn't" (seed: u32) {
  var rng = random.new(seed), glossary = Glossary {}
  (spent, threshold, miss) = (rng.below(100_000_000), 1 + rng.below(100_000), rng.below(3) - 1)
  glossary.notes["B2"] = Note { typed: dollars(spent + threshold + miss) }
  glossary.notes["C2"] = Note { typed: dollars(spent) }
  glossary.notes["D2"] = Note { typed: dollars(threshold) }
  sign = one_of(edit rng, comparison_signs)
  on_paper = if sign.contains(["<", "=", ">"][miss + 1]) { "1" } else { "2" }
  test = one_of(edit rng, ["B2-C2{sign}{dollars(threshold)}", "-D2{sign}C2-B2", "B2-C2-D2{sign}E2"])
  for frame in [
    "IF(_,1,2)", "IFS(E2,3,NOT(_),2,TRUE,1)", "IF(AND(E2=0,_),1,2)", "SWITCH(TRUE,_,1,2)", "2-(_)",
    "IFERROR(1/E2,IF(_,1,2))", "IF(IF(_,7,8)=7,1,2)",
  ] {
    tree = Tree(frame.replace("_", test))
    speaker = Speaker { tree, glossary }
    is_warned = handover_note(speaker, :unknown, one_row_down).contains("rounding may have decided")
    expect is_warned or verdict(speaker).result == on_paper
    expect miss == 0 or not is_warned
  }
}

test "a cell that a lookup reads is either read as its figure, or warned of" (seed: u32) {
  var rng = random.new(seed), glossary = Glossary {}, lines = List<Text>(), unread = List<Int>()

  // The lookups read every column but the third.
  for row in 1..=1 + rng.below(5) {
    var cells = List.filled_by(4, _ => any_shown(edit rng).text)
    column = rng.below(6)
    if column < 4 { cells[column] = one_of(edit rng, doubtful) }
    if column is 4 {
      cells[rng.below(4)] = one_of(edit rng, ["Federal", "", "#N/A", "Off-site", "TRUE"])
    }

    if column is 0 | 1 | 3 { unread.push(row) }
    lines.push(cells.join("\t"))
  }

  glossary.notes["M:P"] = Note { table: lines.join("\n") }
  tree = Tree("VLOOKUP(B2,M:P,2,0)+VLOOKUP(C2,M:P,4,{rng.below(2)})", settings: glossary.settings())
  warnings = handover_note(Speaker { tree, glossary }, :unknown, one_row_down)
    .lines()
    .filter(line => line.starts_with("Read as text"))
  named =
    warnings.map(it => it.cut('.').0.replace(",", "").words().list().filter_map(n => n.to_int()))
  expect named == if unread.is_empty() { List<List<Int>>() } else { [unread] }
}
