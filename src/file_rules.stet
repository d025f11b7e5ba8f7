// What a street file means, as the claims state it. It shares none of our code with the reader.
import unicode
import ./sheets { Row, Sheet }
import ./towns { Heading, Meters, Street, Town, Width }

// Whether a town has a street for each of a sheet's rows, in order and just as it was written.
pub spec fn describes(sheet: Sheet, junctions: [Text], streets: [Street]) -> Bool {
  rows = sheet.rows
  streets.size == rows.size and every i in 0..rows.size {
    is_street(sheet.columns, rows[i], streets[i])
      and has_ends(sheet.columns, rows[i], junctions, streets[i])
  }
}

// Whether a junction has this name, in any case.
pub spec fn is_named(junctions: [Text], junction: Int, name: Str) -> Bool {
  0 <= junction < junctions.size and unicode.name_key(junctions[junction]) == unicode.name_key(name)
}

// With this, streets meet exactly where their ends have the same name.
pub spec fn are_distinct(junctions: [Text]) -> Bool {
  every a in 0..junctions.size {
    every b in 0..a {
      unicode.name_key(junctions[a]) != unicode.name_key(junctions[b])
    }
  }
}

pub spec fn is_width(text: Str, width: Width) -> Bool { centimeters(text) == width.units }

// What a written width comes to, or none if no street or truck could be that many meters wide.
pub spec fn centimeters(text: Str) -> Int? {
  meters = Meters.read(text.replace(",", ".")) else return none
  if 1 <= meters.units <= 9999 { meters.units } else { none }
}

pub spec fn has_ends(columns: [Text], row: Row, junctions: [Text], street: Street) -> Bool {
  cell(columns, row, "from") is some(from)
    and is_named(junctions, street.from, from)
    and cell(columns, row, "to") is some(to)
    and is_named(junctions, street.to, to)
}

pub spec fn is_street(columns: [Text], row: Row, street: Street) -> Bool {
  cell(columns, row, "street") == street.name
    and cell(columns, row, "meters") is some(digits)
    and digits.parse_digits(10) == Int(street.meters)
    and is_answer(cell(columns, row, "one_way"), street.is_one_way)
    and is_limit(cell(columns, row, "max_width"), street.max_width)
    and is_answer(cell(columns, row, "inspect"), street.is_listed)
    and not street.is_closed
}

pub spec fn is_answer(written: Str?, answer: Bool) -> Bool {
  text = written else return false
  word = unicode.name_key(text)
  if answer { word == "yes" or word == "sí" or word == "si" } else { word == "no" }
}

// Only a cell that's there, and blank, lets any truck through.
pub spec fn is_limit(written: Str?, limit: Width?) -> Bool {
  text = written else return false
  if limit is some(width) { is_width(text, width) } else { text == "" }
}

pub spec fn cell(columns: [Text], row: Row, column: Str) -> Str? {
  index = columns.find(column) else return none
  if index < row.cells.size { unicode.trim(row.cells[index]) } else { none }
}
