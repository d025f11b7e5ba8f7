// Reads a town from a CSV file that has a row for each street between two junctions.
import csv
import unicode
import ./file_messages { BadCell, Clash, Problem, Spelling }
import ./file_rules
import ./lookalikes
import ./sheets { Row, Sheet }
import ./spellings
import ./towns { Heading, Length, Meters, Street, Town, Width }

// Each row that starts on one of the `warning_lines` needs a warning, since it may hide a street.
pub data StreetFile { town: Town, warning_lines: List<Size> }

// A file without one of these is refused, so that a misspelled max_width can't lift a limit.
const required_columns: List<Text> = [
  "street", "from", "to", "meters", "one_way", "max_width", "inspect",
]

pub fn parse(bytes: [u8], station_name: Str, truck_width: Width) -> StreetFile {
  claim if succeeds {
    bytes.utf8() is some(text)
      and file_rules.describes(
        sheets.read(text, required_columns),
        result.town.junctions,
        result.town.streets,
      )
  }

  claim if succeeds {
    file_rules.are_distinct(result.town.junctions)
      and file_rules.is_named(result.town.junctions, result.town.station, station_name)
      and result.town.truck_width == truck_width
  }

  claim if succeeds {
    bytes.utf8() is some(text)
      and result.warning_lines == sheets.read(text, required_columns).warning_lines
  }

  claim if succeeds { spellings.are_unmistakable(result.town.junctions) }
  claim if succeeds { lookalikes.are_absent(result.town.streets) }

  text = bytes.utf8() else fail Problem.not_utf8
  sheet = sheets.read(text, required_columns) catch e {
    match e {
      csv.ParseError(error) => fail Problem.bad_csv(error)
      sheets.QuoteRefusal(refusal) => fail Problem.bad_quotes(refusal)
    }
  }

  for column in required_columns {
    if not sheet.columns.has(column) { fail Problem.missing_column(column) }
  }

  var junctions = Junctions {}
  streets = read_streets(sheet, edit junctions)
  clashes = spellings.find_clashes(junctions.names).map(((first, further)) => Clash {
    first: junctions.spelling(first),
    further: junctions.spelling(further),
  })

  if not clashes.is_empty() { fail Problem.misspelled_junctions(clashes) }
  if lookalikes.find(streets) is some((earlier, later)) {
    fail Problem.lookalike_rows(sheet.rows[earlier].line, sheet.rows[later].line)
  }

  station = junctions.indexes.get(unicode.name_key(station_name))
    else fail Problem.unknown_station(station_name)
  town = Town { junctions: junctions.names, streets, station, truck_width }
  StreetFile { town, warning_lines: sheet.warning_lines }
}

// Reads meters, with a decimal point or a decimal comma.
pub fn parse_width(text: Str) -> Width? {
  claim if result is some(width) { file_rules.is_width(text, width) }
  claim if result is none { file_rules.centimeters(text) is none }

  Width.of(try Meters.read(text.replace(",", ".")))
}

// The junctions seen so far, each under the first spelling of its name, and the line that has it.
type Junctions { names: List<Text> = [], lines: List<Size> = [], indexes: Map<Text, Size> = Map() }
  claim every key, index in @indexes {
    index < @names.size and unicode.name_key(@names[index]) == key
  }
  claim every index, name in @names { @indexes.get(unicode.name_key(name)) == index }

fn Junctions.index_of(edit self, name: Str, line: Size) -> Size {
  claim file_rules.is_named(@names, result, name) and (old @names).is_prefix_of(@names)

  index = @indexes.get_or_insert(unicode.name_key(name), @names.size)
  if index == @names.size {
    @names.push(name)
    @lines.push(line)
  }

  index
}

fn Junctions.spelling(self, index: Size) -> Spelling {
  Spelling { name: @names[index], line: @lines[index] }
}

fn read_streets(sheet: Sheet, edit junctions: Junctions) -> List<Street> {
  claim if succeeds { file_rules.describes(sheet, junctions.names, result) }

  rows = sheet.rows
  var streets = List<Street>()
  for done, row in rows {
    invariant streets.size == done
    invariant every i in 0..done { file_rules.is_street(sheet.columns, rows[i], streets[i]) }
    invariant every i in 0..done {
      file_rules.has_ends(sheet.columns, rows[i], junctions.names, streets[i])
    }

    streets.push(read_street(Cells { columns: sheet.columns, row }, edit junctions))
  }

  streets
}

// A row, whose cells are found by the names of their columns.
type Cells { columns: [Text], row: read Row }

fn read_street(cells: Cells, edit junctions: Junctions) -> Street {
  claim if succeeds { file_rules.is_street(cells.columns, cells.row, result) }
  claim if succeeds {
    file_rules.has_ends(cells.columns, cells.row, junctions.names, result)
  }

  claim (old junctions.names).is_prefix_of(junctions.names)

  Street {
    name: read_name(cells, "street"),
    from: junctions.index_of(read_name(cells, "from"), cells.row.line),
    to: junctions.index_of(read_name(cells, "to"), cells.row.line),
    meters: read_length(cells, "meters"),
    is_one_way: read_answer(cells, "one_way"),
    max_width: read_width_limit(cells, "max_width"),
    is_listed: read_answer(cells, "inspect"),
    heading: read_heading(cells, "heading"),
  }
}

fn Cells.get(self, column: Str) -> Text? { unicode.trim(@row.cells[try @columns.find(column)]) }

fn read_cell(cells: Cells, column: Str) -> Text {
  claim file_rules.cell(cells.columns, cells.row, column) == result

  cells.get(column) else panic("the header was checked")
}

fn bad_cell(cells: Cells, column: Str, expected: Str) -> Problem {
  :bad_cell(BadCell { line: cells.row.line, column, expected })
}

fn read_name(cells: Cells, column: Str) -> Text {
  name = read_cell(cells, column)
  if not name.char_list().any(is_letter_or_digit) { fail bad_cell(cells, column, "a name") }
  name
}

// Unicode counts a few invisible fillers as letters.
fn is_letter_or_digit(char: Char) -> Bool {
  (unicode.is_letter(char) or unicode.is_digit(char)) and not unicode.is_default_ignorable(char)
}

fn read_length(cells: Cells, column: Str) -> Length {
  if read_cell(cells, column).parse_digits(10) is some(number)
      and Length.of(number) is some(length) {
    return length
  }

  fail bad_cell(cells, column, "a whole number from 1 to {u32.max_value()}")
}

fn read_answer(cells: Cells, column: Str) -> Bool {
  match unicode.name_key(read_cell(cells, column)) {
    "yes" | "sí" | "si" => true
    "no" => false
    else => fail bad_cell(cells, column, "yes or no")
  }
}

fn read_width_limit(cells: Cells, column: Str) -> Width? {
  text = read_cell(cells, column)
  if text.is_empty() { return none }
  parse_width(text) else fail bad_cell(cells, column, "blank, or meters such as 2.45")
}

// The column is optional. In Spanish, west is O.
fn read_heading(cells: Cells, column: Str) -> Heading? {
  match unicode.name_key(try cells.get(column)) {
    "" => none
    "n" => :north
    "ne" => :northeast
    "e" => :east
    "se" => :southeast
    "s" => :south
    "sw" | "so" => :southwest
    "w" | "o" => :west
    "nw" | "no" => :northwest
    else => fail bad_cell(cells, column, "blank, or one of N, NE, E, SE, S, SW, W and NW")
  }
}
