// Reads a town from a CSV file that has a row for each street between two junctions.
import csv
import unicode
import ./towns { Heading, Length, Meters, Street, Town, Width }

pub type Problem =
  | not_utf8
  | bad_csv(csv.ParseError)
  | missing_column(Text)
  | bad_cell(BadCell)
  | unknown_station(Text)

pub data BadCell { line: Size, column: Text, expected: Text }

pub fn Problem.message(self) -> Text {
  match self {
    :not_utf8 => "the file isn't UTF-8 text"
    :bad_csv(error) => "{error}"
    :missing_column(column) => "there's no column named {column}"
    :bad_cell(cell) => "line {cell.line}: {cell.column} must be {cell.expected}"
    :unknown_station(name) => "no street begins or ends at the station, {name}"
  }
}

// A file without one of these is refused, so that a misspelled heading can't lift a limit.
const required_columns: List<Text> = [
  "street", "from", "to", "meters", "one_way", "max_width", "inspect",
]

pub fn parse(bytes: [u8], station_name: Str, truck_width: Width) -> Town {
  text = bytes.utf8() else fail Problem.not_utf8
  var junctions = Junctions {}
  streets = read_streets(text, edit junctions) catch csv.ParseError(error) {
    fail Problem.bad_csv(error)
  }

  station = junctions.indexes.get(unicode.name_key(station_name))
    else fail Problem.unknown_station(station_name)
  Town { junctions: junctions.names, streets, station, truck_width }
}

// Reads meters, with a decimal point or a decimal comma.
pub fn parse_width(text: Str) -> Width? { Width.of(try Meters.read(text.replace(",", "."))) }

// The junctions seen so far, each under the first spelling of its name.
type Junctions { names: List<Text> = [], indexes: Map<Text, Size> = Map() }

fn Junctions.index_of(edit self, name: Str) -> Size {
  index = @indexes.get_or_insert(unicode.name_key(name), @names.size)
  if index == @names.size { @names.push(name) }
  index
}

fn read_streets(text: Str, edit junctions: Junctions) -> List<Street> {
  var reader = csv.named_reader(text, csv.guess_separator(text))
  reader.rename_columns(name => unicode.name_key(name))
  for column in required_columns {
    if not reader.names.has(column) { fail Problem.missing_column(column) }
  }

  var streets = List<Street>()
  while reader.next() {
    if reader.row.all(cell => cell.is_blank()) { continue }
    streets.push(Street {
      name: read_name(reader, "street"),
      from: junctions.index_of(read_name(reader, "from")),
      to: junctions.index_of(read_name(reader, "to")),
      meters: read_length(reader, "meters"),
      is_one_way: read_answer(reader, "one_way"),
      max_width: read_width_limit(reader, "max_width"),
      is_listed: read_answer(reader, "inspect"),
      heading: read_heading(reader, "heading"),
    })
  }

  streets
}

fn read_cell(reader: csv.Reader, column: Str) -> Text {
  unicode.trim(reader.get(column) else panic("the header was checked"))
}

fn bad_cell(reader: csv.Reader, column: Str, expected: Str) -> Problem {
  :bad_cell(BadCell { line: reader.line, column, expected })
}

fn read_name(reader: csv.Reader, column: Str) -> Text {
  name = read_cell(reader, column)
  if name.is_empty() { fail bad_cell(reader, column, "a name") }
  name
}

fn read_length(reader: csv.Reader, column: Str) -> Length {
  if read_cell(reader, column).parse_digits(10) is some(number)
      and Length.of(number) is some(length) {
    return length
  }

  fail bad_cell(reader, column, "a whole number from 1 to {u32.max_value()}")
}

fn read_answer(reader: csv.Reader, column: Str) -> Bool {
  match unicode.name_key(read_cell(reader, column)) {
    "yes" | "sí" | "si" => true
    "no" => false
    else => fail bad_cell(reader, column, "yes or no")
  }
}

fn read_width_limit(reader: csv.Reader, column: Str) -> Width? {
  text = read_cell(reader, column)
  if text.is_empty() { return none }
  parse_width(text) else fail bad_cell(reader, column, "blank, or meters such as 2.45")
}

// The column is optional. In Spanish, west is O.
fn read_heading(reader: csv.Reader, column: Str) -> Heading? {
  match unicode.name_key(try reader.get(column)) {
    "" => none
    "n" => :north
    "ne" => :northeast
    "e" => :east
    "se" => :southeast
    "s" => :south
    "sw" | "so" => :southwest
    "w" | "o" => :west
    "nw" | "no" => :northwest
    else => fail bad_cell(reader, column, "blank, or one of N, NE, E, SE, S, SW, W and NW")
  }
}
