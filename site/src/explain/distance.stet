// How far to copy a formula, as it's typed and as it's put into words.
import ../formula/reference { Distance, Offset, Position, last_column, last_row }

pub type Distances = usable(Offset) | unusable(complaints: List<Text>)

data Complaint { message: Text }

// A box's text is none if the browser couldn't read it as a number.
pub fn read_distances(rows_down: Text?, columns_right: Text?) -> Distances {
  var offset = Offset {}, complaints = List<Text>()
  {
    offset.rows = read_distance(rows_down, "Rows down", last_row)
  } catch complaint {
    complaints.push(complaint.message)
  }

  {
    offset.columns = read_distance(columns_right, "Columns right", last_column)
  } catch complaint {
    complaints.push(complaint.message)
  }

  if complaints.is_empty() { :usable(offset) } else { :unusable(complaints) }
}

fn read_distance(typed: Text?, label: Str, edge: Position) -> Distance fails Complaint {
  if typed == "" { return 0 }
  if typed?.to_float() is some(number) and number == number.floor() {
    furthest = edge - 1
    return number.to_int(-furthest, furthest) else fail Complaint {
      message: "“{label}” is further than a sheet goes, which is {furthest.with_commas()} either way.",
    }
  }

  fail Complaint { message: "“{label}” has to be a whole number." }
}

// As in "down a row" or "up 2 rows and left a column".
pub fn in_words(offset: Offset) -> Text {
  ways = [
    one_way(offset.rows, "down", "up", "row"),
    one_way(offset.columns, "right", "left", "column"),
  ]
  ways.filter_map(way => way).join(" and ")
}

fn one_way(distance: Distance, forward: Str, back: Str, noun: Str) -> Text? {
  if distance == 0 { return none }
  size = if distance.abs() == 1 { "a {noun}" } else { "{distance.abs().with_commas()} {noun}s" }
  "{if distance > 0 { forward } else { back }} {size}"
}

expect read_distances("2.0", "") == :usable(Offset { rows: 2 })
expect read_distances("1e3", "-3") == :usable(Offset { rows: 1000, columns: -3 })

expect read_distances(none, "1e30") == :unusable([
  "“Rows down” has to be a whole number.",
  "“Columns right” is further than a sheet goes, which is 16,383 either way.",
])

expect in_words(Offset { rows: -2000, columns: -1 }) == "up 2,000 rows and left a column"
