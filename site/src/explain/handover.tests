import ./glossary { Glossary }
import ./limits { ways_to }
import ./number_line { number_lines }
import ./tree { Tree }
import ./verdict { verdict }
import ./witness { values_leading_to }

const functions = """
  IF IFS SWITCH IFERROR IFNA AND OR NOT TRUE FALSE NA ISBLANK ISNUMBER ISTEXT ISERROR ISNA SUM MIN
  MAX AVERAGE ABS INT ROUND ROUNDUP ROUNDDOWN DATE TODAY UPPER LOWER TRIM VLOOKUP HLOOKUP MATCH
  COUNTIF SUMIFS LET LAMBDA MyMacro
  """

test "a call with any number of parts is either refused or explained in full" {
  set_time_limit(120s)
  name = each(functions.words().list())
  for count in 0..=4 {
    for part in ["", "B2", "B2:B9", "5", "B2>5"] {
      call = "{name}({List.filled(count, Text(part)).join(",")})"
      for formula in [call, "IF({call},1,2)", "IF(OR({call}>5),{call})", "SWITCH(TRUE,{call},1)"] {
        explain_or_refuse(formula)
      }
    }
  }
}

fn explain_or_refuse(formula: Str) {
  tree = Tree(formula) catch problem {
    expect problem.message.contains(" takes ")
    return
  }

  glossary = Glossary {}
  speaker = Speaker { tree, glossary }
  expect handover_note(speaker, :unknown).contains("HOW IT DECIDES")
  expect not verdict(speaker).result.is_empty()
  expect number_lines(tree).all(line => not line.title(speaker).is_empty())
  for branch in tree.branches {
    expect ways_to(speaker, branch).is_empty() == branch.is_unreachable()
    expect values_leading_to(speaker, branch) is none or not branch.is_unreachable()
  }
}
