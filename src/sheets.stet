// Splits CSV text into a header and rows of cells, which mean nothing yet.
//
// Two stray quote marks, such as ditto marks, make one cell of everything between them, and that's
// legal CSV. So a row with a line break in a cell may hide a street. If that's likely, the file
// gets a QuoteRefusal. Any other such row goes in `warning_lines`.
import csv
import unicode

// `columns` has the name_key of each cell in the header. `warning_lines` has the line where each
// row that needs a warning starts, even if that's the header or an empty row.
pub data Sheet { columns: List<Text>, rows: List<Row>, warning_lines: List<Size> }
pub data Row { line: Size, cells: List<Text> }

// The file is refused, since the quotes that start on this line have taken in the next one.
pub type QuoteRefusal = broken_header(line: Size) | joined_rows(line: Size)

// Leaves out the empty rows, and takes the first of the others as the header. Fails unless every
// row has a cell for each column, and no two columns have the same name. The `expected` columns
// only serve to find the separator.
pub fn read(text: Str, expected: [Text]) -> Sheet {
  claim if succeeds {
    is_sheet_of(filled(split(text, separator_of(text, expected))), result)
  }

  claim if succeeds {
    every row in split(text, separator_of(text, expected)) {
      if needs_warning(row) { result.warning_lines.has(row.line) }
    }
  }

  var rows = split(text, separator_of(text, expected))
  warning_lines = rows.filter(row => has_line_break(row.cells)).map(row => row.line)
  rows.retain(row => not is_empty(row.cells))
  if rows.is_empty() { return Sheet { columns: [], rows, warning_lines } }

  columns = column_names(rows.remove(0))
  if rows.first_where(row => row.cells.size != columns.size) is some(ragged) {
    fail csv.ParseError { line: ragged.line, kind: :wrong_cell_count }
  }

  Sheet { columns, rows, warning_lines }
}

fn is_empty(cells: [Text]) -> Bool { cells.all(cell => cell.is_blank()) }

fn column_names(header: Row) -> List<Text> {
  // A lone CR only gets a warning here, as in any other row.
  if header.cells.any(cell => cell.has('\n')) { fail QuoteRefusal.broken_header(header.line) }

  names = header.cells.map(cell => unicode.name_key(cell))
  given = names.filter(name => not name.is_empty())
  if Set.of(given).size < given.size {
    fail csv.ParseError { line: header.line, kind: :duplicate_column }
  }

  names
}

fn split(text: Str, separator: csv.Separator) -> List<Row> {
  spec table = csv.table_of(csv.without_bom(text, true), separator)

  // No row or cell is dropped, added or moved.
  claim if succeeds {
    result.size == table.size and every i, row in result { are_same_cells(row.cells, table[i]) }
  }

  var reader = csv.reader(text, separator), rows = List<Row>()
  while reader.next() {
    invariant rows.size <= table.size
      and table[rows.size..] == csv.table_of(reader.remaining(), separator)
      and every i, row in rows { are_same_cells(row.cells, table[i]) }

    if is_refused_for_quotes(reader.row, separator) { fail QuoteRefusal.joined_rows(reader.line) }
    rows.push(Row { line: reader.line, cells: reader.row })
  }

  rows
}

// Unlike a note with several lines, a hidden row leaves all of its separators inside the cells.
fn is_refused_for_quotes(cells: [Text], separator: csv.Separator) -> Bool {
  enclosed = cells.sum(cell => cell.bytes.count(byte => byte == separator))
  has_line_break(cells) and enclosed >= cells.size - 1
}

fn has_line_break(cells: [Text]) -> Bool { cells.any(cell => cell.has('\n') or cell.has('\r')) }

const separators: List<csv.Separator> = [',', ';', '\t', '|']

// Asks three questions in turn, and stops at the first that leaves just one separator.
fn separator_of(text: Str, expected: [Text]) -> csv.Separator {
  // The header comes first, since notes can look like rows with any separator. It decides for
  // nearly every file that can be planned for.
  by_header = all_best(separators, separator => columns_found(text, separator, expected))
  if by_header is [only] { return only }

  // A quoted cell is only legal beside the true separator.
  by_quotes = all_best(by_header, separator => is_csv(text, separator))
  if by_quotes is [only] { return only }

  // By now the header most likely has none of the columns, so this only settles what the refusal
  // says.
  guess = guess_from_rows(text)
  if by_quotes.has(guess) { guess } else { by_quotes[0] }
}

// The candidates that share the highest score, in order.
fn all_best<Score: Ordered + Plain>(
  candidates: [csv.Separator],
  score: fn(csv.Separator) -> Score,
) -> List<csv.Separator> {
  scored = candidates.map(separator => (score(separator), separator))
  highest = scored.map(((points, _)) => points).max()
  scored.filter(((points, _)) => points == highest).map(((_, separator)) => separator)
}

// How many of the expected columns the header has, if it's split at this separator.
fn columns_found(text: Str, separator: csv.Separator, expected: [Text]) -> Int {
  var reader = csv.reader(text, separator)
  while reader.next() catch _ { false } {
    if is_empty(reader.row) { continue }
    return expected.count(column => reader.row.any(cell => unicode.name_key(cell) == column))
  }

  0
}

fn is_csv(text: Str, separator: csv.Separator) -> Bool {
  _ = csv.rows(text, separator) catch _ { return false }
  true
}

// The library's guess would count empty rows, which may have any number of cells. So it's only
// shown the lines that have a letter, as the header and each street do.
fn guess_from_rows(text: Str) -> csv.Separator {
  csv.guess_separator(
    text.lines().filter(line => line.bytes.any(byte => byte.is_letter())).join("\n")
  )
}

spec fn needs_warning(row: Row) -> Bool {
  any cell in row.cells { cell.bytes.has('\n') or cell.bytes.has('\r') }
}

spec fn filled(rows: [Row]) -> [Row] {
  rows.filter(row => row.cells.any(cell => not cell.is_blank()))
}

spec fn is_sheet_of(rows: [Row], sheet: Sheet) -> Bool {
  if rows.is_empty() { return sheet.columns.is_empty() and sheet.rows.is_empty() }
  sheet.columns == rows[0].cells.map(cell => unicode.name_key(cell)) and sheet.rows == rows[1..]
}

spec fn are_same_cells(cells: [Text], written: [List<u8>]) -> Bool {
  cells.size == written.size and every i in 0..cells.size { cells[i].bytes == written[i] }
}
