// Makes up formulas that are full of references, and of things that only look like them. It knows
// what a copy should read without reading the text, and uses none of the page's code.
import random { Rng }

import ./figures { Dialect, one_of }

const row_count = 1_048_576
const column_count = 16_384

// A row or a column of an address.
pub data Mark { number: Int, has_dollar: Bool, is_row: Bool }

pub data Address { prefix: Text, corners: List<List<Mark>> }
pub type Piece = other(Text) | address(Address, is_small: Bool)

const prefixes: List<Text> = [
  "Rates!", "Q1!", "Été!", "Jan:Dec!", "'$A$1 rates'!", "'Bob''s B2'!", "[Old.xlsx]FY24!", "@",
  "@'Q 1'!",
]

const lookalikes: List<Text> = [
  `"$B$2"`, `"say ""A1"", é;"`, "1E5", "2", "5%", "TRUE", "#N/A", "Rates!#REF!", "#REF!$A1:B2",
  "Q1_total", "Rate2025", "XFE1", "A1048577", "Tax", "@Tax", "Budget[Q1]", "[@[B2 $]]",
  "Budget[a'[A1]", "Budget[A1']b]", `{1,2;"A1","}"}`,
]

pub fn any_with_references(edit rng: Rng) -> List<Piece> {
  (opening, closing) = one_of(edit rng, [("=", ""), ("", ""), (" = ", "\n"), ("\{=", "}")])
  dialect = one_of(edit rng, Dialect.all)
  var pieces: List<Piece> = [:other(opening)]
  add_terms(edit pieces, edit rng, dialect, 2)
  pieces + [Piece.other(closing)]
}

fn add_terms(edit pieces: List<Piece>, edit rng: Rng, dialect: Dialect, depth: Int) {
  for i in 0..1 + rng.below(3) {
    if i > 0 {
      pieces.push(:other(one_of(edit rng, ["+", " - ", "*-", "&", "<=", "\n^\u{a0}"])))
    }

    match rng.below(8) {
      0 | 1 if depth > 0 => {
        pieces.push(:other(one_of(edit rng, [
          "IF(",
          "sum( ",
          "LOG10(",
          "@INDEX(",
          "IF (",
          "Max\n\u{a0}(",
        ])))
        add_terms(edit pieces, edit rng, dialect, depth - 1)
        pieces.push(:other(dialect.separator))
        add_terms(edit pieces, edit rng, dialect, depth - 1)
        pieces.push(:other(")"))
      }
      2 | 3 => pieces.push(:other(one_of(edit rng, lookalikes)))
      4 if pieces.last_where(it => it is :address(_, _)) is some(:address(again, is_small)) =>
        pieces.push(:address(again, not is_small))
      5 if depth > 0 => {
        // A list's rows are divided by semicolons in every country, but its columns aren't.
        pieces.push(:other("\{"))
        add_terms(edit pieces, edit rng, dialect, depth - 1)
        pieces.push(:other(one_of(edit rng, [
          ";",
          if dialect is :semicolons { "\\" } else { "," },
        ])))
        add_terms(edit pieces, edit rng, dialect, depth - 1)
        pieces.push(:other("}"))
      }
      else => pieces.push(:address(any_address(edit rng), rng.chance(0.2)))
    }
  }
}

fn any_address(edit rng: Rng) -> Address {
  var corners = List<List<Mark>>()
  for shape in one_of(edit rng, ["A1", "A1", "A1:A1", "A1:A1", "A:A", "1:1", "A1:A", "A1:1"])
      .split(':') {
    var corner = List<Mark>()
    for letter in shape.bytes { corner.push(any_mark(edit rng, letter == '1')) }

    corners.push(corner)
  }

  Address { prefix: if rng.chance(0.3) { one_of(edit rng, prefixes) } else { "" }, corners }
}

// Most are near an edge of the sheet, or near where a column's name gains a letter.
fn any_mark(edit rng: Rng, is_row: Bool) -> Mark {
  count = if is_row { row_count } else { column_count }
  anywhere = 1 + rng.below(count - 3)
  number = one_of(edit rng, [1, 1, 8, 25, 701, count - 3, anywhere]) + rng.below(4)
  Mark { number, has_dollar: rng.chance(0.5), is_row }
}

// How many rows or columns to copy by, in either direction.
pub fn any_distance(edit rng: Rng) -> Int {
  size = one_of(edit rng, [0, 0, 1, 1, 1, 2, 3, 26, 700, column_count - 1, row_count - 1])
  if rng.chance(0.5) { size } else { -size }
}

pub fn Piece.text(self) -> Text {
  match self {
    :other(text) => text
    :address(address, is_small) => {
      cells = address.corners.map(corner => corner.map(mark => mark.text()).join("")).join(":")
      address.prefix + if is_small { cells.lower_ascii() } else { cells }
    }
  }
}

fn Mark.text(self) -> Text {
  "{if @has_dollar { "$" } else { "" }}{if @is_row { "{@number}" } else { letters(@number) }}"
}

// There are 26 names of one letter, and then 676 of two.
fn letters(column: Int) -> Text {
  places: List<Int> = match column {
    1..=26 => [column - 1]
    27..=702 => [(column - 27) / 26, (column - 27) % 26]
    else => [(column - 703) / 676, (column - 703) / 26 % 26, (column - 703) % 26]
  }

  places.map(at => Text("ABCDEFGHIJKLMNOPQRSTUVWXYZ"[at..at + 1])).join("")
}

expect [1, 26, 27, 702, 703, 16_384].map(it => letters(it)) == ["A", "Z", "AA", "ZZ", "AAA", "XFD"]

// An address that moves is written in capitals, and one that doesn't is left as it was.
pub fn Piece.copied(self, down: Int, right: Int) -> Piece {
  :address(address, _) = self else return self
  var moved = address
  for edit corner in moved.corners {
    for edit mark in corner {
      if not mark.has_dollar {
        mark.number += if mark.is_row { down } else { right }
      }

      count = if mark.is_row { row_count } else { column_count }
      if mark.number < 1 or mark.number > count { return :other("#REF!") }
    }
  }

  if moved == address { self } else { :address(moved, false) }
}

pub fn Address.with_dollars(self) -> Address {
  corners = @corners.map(corner => corner.map(mark => Mark { ..mark, has_dollar: true }))
  Address { prefix: @prefix, corners }
}

pub fn text_of(pieces: [Piece]) -> Text { pieces.map(piece => piece.text()).join("") }
