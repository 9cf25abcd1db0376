import ../model/spellings { with_one_comma }
import ./spelling { standard_spelling }

fn read(text: Str) -> Text {
  standard_spelling(parse(text)) catch problem { "at {problem.span.start}: {problem.message}" }
}

test "signs bind as they do in Excel" {
  expect read("=1+2*3-4") == "((1+(2*3))-4)"
  expect read("=-2^2^3") == "(((-2)^2)^3)"
  expect read(`=a1&"x"=b1+5%*2`) == `((A1&"x")=(B1+(5%*2)))`
  expect read("=+(1+2)/-$B$3") == "((1+2)/(-B3))"
}

test "an argument may be left empty, and the equals sign left off" {
  expect read("if( b2 ,, today() )") == "IF(B2,,TODAY())"
  expect read("=IF(B2>0,5;1;)") == "IF((B2>0.5),1,)"
}

test "a comma that can't separate anything is a decimal mark" {
  expect read("=B2-C$2<0,75") == "((B2-C2)<0.75)"
  expect read("=NOT(B2<0,5)") == "NOT((B2<0.5))" and read("=(1,2)") == "1.2"
  expect read("=MIN(1,2)") == "MIN(1,2)"
  expect read("=MIN(B2,1)*0,5") == "at 12: This separator isn't between a function's brackets."
}

expect read("=B2>25,000")
  == "at 4: This comma could mark thousands or a fraction. Write 25000 or 25.000."

test "a comma is read as a decimal mark just when it can't mark thousands" {
  (written, could_be_thousands) = each(with_one_comma())
  pointed = written.replace(",", ".")
  expect read("=MIN(B2;{written})") == read("=MIN(B2,{pointed})")
  for place in ["=B2>_", "=-_%*B2", "=NOT(B2<_)"] {
    found = read(place.replace("_", written))
    expect if could_be_thousands {
      found.contains("could mark thousands")
    } else {
      found == read(place.replace("_", pointed))
    }
  }
}

test "an array is read with each country's dividers" {
  expect read(`=SUM({0.5,-1;"}",$B2})`) == `SUM({0.5,(-1);"}",B2})`
  expect read(`=SUM({0,5\2;3\4})`) == `SUM({0.5\2;3\4})`
  expect parse(`=MAX({0,5.2."a"."b"};1)`).operands[0].operands.size == 4
  expect read(`={1,2)`) == "at 5: This bracket closes nothing."
}

test "a mistake is explained where it is" {
  expect read("=IF(B2>1,MIN(1,2),3")
    == "at 3: This bracket is never closed. Was the whole formula copied?"
  expect read("=B2)") == "at 3: This bracket closes nothing."
  expect read("=B2*") == "at 3: The formula stops too soon. Was all of it copied?"
  expect read("=(1,B2)") == "at 3: This separator isn't between a function's brackets."
  expect read("=B2*/2") == "at 4: Something is missing before this / sign."
  expect read("=IF(B2 C2,1)") == "at 7: A comma, or a sign such as + or *, is missing before C2."
  expect read("=IF(B2,1,2,3)")
    == "at 1: IF takes a test and then one or two results, but this one has 4 parts."
}

expect read("=SUM(A1#)")
  == "at 5: A1# is a spill, and spills aren't read. Put the range that it fills in its place."

test "spaces before a familiar function's bracket change nothing" {
  call = each(
    "if(B2,1)",
    "_xlfn.IFS(B2,1)",
    "AND(B2)",
    "TRUE()",
    "ROUND(B2;0,5)",
    "VLOOKUP(B2,C:D,2)",
    "SQRT(B2)",
    "LET(x,1,x)",
    "@INDEX(B:B,2)",
  )
  for frame in ["=_", "=-_*2", "=NOT(_)", "=A1:_"] {
    tight = frame.replace("_", call)
    for space in [" ", "   ", "\n\t", "\u{a0}"] {
      expect read(tight.replace("(", "{space}(")) == standard_spelling(parse(tight))
    }
  }
}

test "only a familiar function becomes a call across a space before a bracket" {
  expect read("={each("B2", "B2:C9", "Rate", "Sum_2025", "5")} (C2)").ends_with("missing before (.")
  expect read("=Year *(C2)") == "(YEAR*C2)"
}

test "a spill is refused as one, however it's written" {
  spill = each("A1#", "$a$1#", "'FY 25'!B2#", "Costs#")
  for frame in ["=_", "=IF(_>5,1,2)", "=SUM(_;1)", "=0,5*_", "=_:B9"] {
    expect read(frame.replace("_", spill)).contains(": {spill} is a spill")
  }
}

test "a formula as large as Excel allows is read, and a far larger one is refused" {
  expect parse("IF(B2,1,1+(".repeat(64) + "0" + "))".repeat(64)).form == :call("IF")
  expect read("(".repeat(4000)) == "at 0: This is nested more deeply than a spreadsheet allows."
  expect read("-".repeat(4000)) == "at 0: This is nested more deeply than a spreadsheet allows."
  expect read("1".repeat(8193)) == "at 0: A formula can't be longer than 8,192 characters."
}

table Scrap | text: Str {
  choice    | "IF("
  open      | "("
  close     | ")"
  comma     | ","
  semicolon | ";"
  colon     | ":"
  cell      | "$B2"
  sheet     | "'é'!"
  number    | "1"
  minus     | "-"
  over      | ">"
  quote     | "\""
  brace     | "\{="
  array     | "\{"
  end_brace | "}"
}

test "any jumble is read, or refused with a place in its text" (scraps: List<Scrap>) {
  text = scraps.map(scrap => Text(scrap.text)).join("")
  span = parse(text).span catch problem { problem.span }
  expect text.slice(span.start, span.end) is not none
}
