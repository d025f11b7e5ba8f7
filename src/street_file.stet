// Reads a town from a CSV file that has a row for each street between two junctions. The order of
// the checks in `parse` decides which problem a file with several is refused for.
import csv
import ./cell_readers { Cells }
import ./file_messages { Problem }
import ./file_rules
import ./junction_tables { JunctionTable }
import ./lookalikes
import ./sheets { Sheet }
import ./spellings
import ./towns { Street, Town, Width }

// Each row that starts on one of the `warning_lines` needs a warning, since it may hide a street.
pub data StreetFile { town: Town, warning_lines: List<Size> }

// A file without one of these is refused, so that a misspelled max_width can't lift a limit.
const required_columns: List<Text> = [
  "street", "from", "to", "meters", "one_way", "max_width", "inspect",
]

pub fn parse(bytes: [u8], station_name: Str, truck_width: Width) -> StreetFile {
  claim if succeeds {
    bytes.utf8() is some(text)
      and file_rules.describes(
        sheets.read(text, required_columns),
        result.town.junctions,
        result.town.streets,
      )
  }

  claim if succeeds {
    file_rules.are_distinct(result.town.junctions)
      and file_rules.is_named(result.town.junctions, result.town.station, station_name)
      and result.town.truck_width == truck_width
  }

  claim if succeeds {
    bytes.utf8() is some(text)
      and result.warning_lines == sheets.read(text, required_columns).warning_lines
  }

  claim if succeeds { spellings.are_unmistakable(result.town.junctions) }
  claim if succeeds { lookalikes.are_absent(result.town.streets) }

  text = bytes.utf8() else fail Problem.not_utf8
  sheet = sheets.read(text, required_columns) catch e {
    match e {
      csv.ParseError(error) => fail Problem.bad_csv(error)
      sheets.QuoteRefusal(refusal) => fail Problem.bad_quotes(refusal)
    }
  }

  for column in required_columns {
    if not sheet.columns.has(column) { fail Problem.missing_column(column) }
  }

  var junctions = JunctionTable.new()
  streets = read_streets(sheet, edit junctions)
  clashes = junctions.clashes()
  if not clashes.is_empty() { fail Problem.misspelled_junctions(clashes) }
  if lookalikes.find(streets) is some((earlier, later)) {
    fail Problem.lookalike_rows(sheet.rows[earlier].line, sheet.rows[later].line)
  }

  station = junctions.find(station_name) else fail Problem.unknown_station(station_name)
  town = Town { junctions: junctions.names, streets, station, truck_width }
  StreetFile { town, warning_lines: sheet.warning_lines }
}

fn read_streets(sheet: Sheet, edit junctions: JunctionTable) -> List<Street> {
  claim if succeeds { file_rules.describes(sheet, junctions.names, result) }

  rows = sheet.rows
  var streets = List<Street>()
  for done, row in rows {
    invariant streets.size == done
    invariant every i in 0..done { file_rules.is_street(sheet.columns, rows[i], streets[i]) }
    invariant every i in 0..done {
      file_rules.has_ends(sheet.columns, rows[i], junctions.names, streets[i])
    }

    streets.push(read_street(Cells { columns: sheet.columns, row }, edit junctions))
  }

  streets
}

fn read_street(cells: Cells, edit junctions: JunctionTable) -> Street {
  claim if succeeds { file_rules.is_street(cells.columns, cells.row, result) }
  claim if succeeds {
    file_rules.has_ends(cells.columns, cells.row, junctions.names, result)
  }

  claim (old junctions.names).is_prefix_of(junctions.names)

  Street {
    name: cells.name("street"),
    from: junctions.find_or_add(cells.name("from"), cells.row.line),
    to: junctions.find_or_add(cells.name("to"), cells.row.line),
    meters: cells.length("meters"),
    is_one_way: cells.answer("one_way"),
    max_width: cells.width_limit("max_width"),
    is_listed: cells.answer("inspect"),
    heading: cells.heading("heading"),
  }
}
