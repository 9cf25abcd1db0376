// The functions that the page knows, and those of them that it can work out.
import time { Date }
import unicode

import ../logic/value { Amount, Value }
import ./entry { serial_number }
import ./operations { Stop, as_number, as_text, as_truth, number, tidied }
import ./precision { Rounding, rounded }

// These take any number of arguments, and skip a cell that's empty or holds text.
pub fn is_aggregate(name: Str) -> Bool { name is "SUM" | "MIN" | "MAX" | "AVERAGE" | "AND" | "OR" }

pub fn can_apply(name: Str, count: Int) -> Bool {
  is_aggregate(name) or argument_count(name) == count
}

fn argument_count(name: Str) -> Int? {
  match name {
    "TRUE" | "FALSE" | "NA" => 0
    "NOT" | "ABS" | "INT" | "ISBLANK" | "ISNUMBER" | "ISTEXT" | "UPPER" | "LOWER" | "TRIM" => 1
    "ROUND" | "ROUNDUP" | "ROUNDDOWN" => 2
    "DATE" => 3
    else => none
  }
}

// Like those that can be applied, these give the same answer for the same arguments.
pub const other_steady: List<Text> = [
  "IF", "IFS", "SWITCH", "IFERROR", "IFNA", "ISERROR", "ISNA", "COUNT", "COUNTA", "COUNTIF",
  "COUNTIFS", "SUMIF", "SUMIFS", "SUMPRODUCT", "VLOOKUP", "HLOOKUP", "MATCH", "LEFT", "RIGHT",
  "MID", "LEN", "FIND", "SEARCH", "VALUE", "MOD", "YEAR", "MONTH", "DAY", "TODAY",
]

// All that the page knows of these is that they work cell by cell.
const other_cell_by_cell: List<Text> = [
  "SQRT", "POWER", "EXP", "LN", "LOG", "SIGN", "TRUNC", "CEILING", "FLOOR", "ISERR", "ISLOGICAL",
  "EXACT", "PROPER", "SUBSTITUTE", "TEXT", "WEEKDAY",
]

// Of these it knows only that they're functions.
const other_familiar: List<Text> = [
  "LET", "LAMBDA", "INDEX", "LOOKUP", "XLOOKUP", "CHOOSE", "AVERAGEIF", "AVERAGEIFS", "MINIFS",
  "MAXIFS", "CONCAT", "CONCATENATE", "EDATE", "EOMONTH", "NOW", "RAND", "RANDBETWEEN",
]

pub fn is_familiar(name: Str) -> Bool {
  is_aggregate(name)
    or argument_count(name) is not none
    or other_steady.has(name)
    or other_cell_by_cell.has(name)
    or other_familiar.has(name)
}

// Whether the function still gives a single value when this argument is a range.
pub fn takes_range(name: Str, position: Int) -> Bool {
  match name {
    "SUM" | "MIN" | "MAX" | "AVERAGE" | "COUNT" | "COUNTA" | "SUMPRODUCT" => true
    "VLOOKUP" | "HLOOKUP" | "MATCH" => position == 1
    "COUNTIF" | "COUNTIFS" | "SUMIF" => position % 2 == 0
    "SUMIFS" => position == 0 or position % 2 == 1
    else => false
  }
}

// Whether it's known to give a value for each cell, when this argument is a range.
pub fn works_on_each(name: Str, position: Int) -> Bool {
  argument_count(name) is not none
    or other_cell_by_cell.has(name)
    or (other_steady.has(name) and not takes_range(name, position))
}

pub fn apply(name: Str, values: [Value]) -> Value fails Stop {
  match (name, values) {
    ("TRUE" | "FALSE", []) => :truth(name == "TRUE")
    ("NA", []) => fail Stop.error("#N/A")
    ("AND" | "OR", []) => fail Stop.error("#VALUE!")
    ("AND", _) => :truth(not values.map(value => as_truth(value)).has(false))
    ("OR", _) => :truth(values.map(value => as_truth(value)).has(true))
    ("NOT", [value]) => :truth(not as_truth(value))
    ("SUM", _) => number(amounts(values).sum())
    ("MIN", _) => number(amounts(values).min() else 0.0)
    ("MAX", _) => number(amounts(values).max() else 0.0)
    ("AVERAGE", []) => fail Stop.error("#DIV/0!")
    ("AVERAGE", _) => number(amounts(values).sum() / F64(values.size))
    ("ABS", [value]) => number(as_number(value).abs())
    ("INT", [value]) => number(as_number(tidied(value)).floor())
    ("ROUND", [value, places]) => round(value, places, :nearest)
    ("ROUNDUP", [value, places]) => round(value, places, :up)
    ("ROUNDDOWN", [value, places]) => round(value, places, :down)
    ("DATE", [year, month, day]) => date(whole(year), whole(month), whole(day))
    ("ISBLANK", [value]) => :truth(value is :blank)
    ("ISNUMBER", [value]) => :truth(value is :number(_))
    ("ISTEXT", [value]) => :truth(value is :text(_))
    ("UPPER", [value]) => :text(unicode.upper(as_text(value)))
    ("LOWER", [value]) => :text(unicode.lower(as_text(value)))
    ("TRIM", [value]) => :text(as_text(value).words().list().join(" "))
    else => fail Stop.unknown
  }
}

fn amounts(values: [Value]) -> List<F64> fails Stop { values.map(value => F64(as_number(value))) }

fn whole(value: Value) -> Int fails Stop {
  as_number(value).trunc().to_int(-100_000, 100_000) else fail Stop.error("#NUM!")
}

fn round(value: Value, places: Value, rounding: Rounding) -> Value fails Stop {
  :number(rounded(as_number(tidied(value)), whole(places), rounding) else fail Stop.error("#NUM!"))
}

// Months and days roll over, so DATE(2024,13,0) is the last day of 2024.
fn date(year: Int, month: Int, day: Int) -> Value fails Stop {
  new_year = Date.of(if year < 1900 { year + 1900 } else { year }, 1, 1)
  found = new_year?.plus_months(month - 1)?.plus_days(day - 1) else fail Stop.error("#NUM!")
  :number(serial_number(found))
}
