// Splits CSV text into a header and rows of cells, which mean nothing yet.
import csv
import unicode

// `columns` has the name_key of each cell in the header.
pub data Sheet { columns: List<Text>, rows: List<Row> }
pub data Row { line: Size, cells: List<Text> }

// Fails unless every row has a cell for each column, and no two columns have the same name.
pub fn read(text: Str) -> Sheet {
  spec table = csv.table_of(csv.without_bom(text, true), csv.guess_separator(text))
  claim if succeeds and table.size == 0 { result.columns.is_empty() }

  // No row or cell is dropped, added or moved.
  claim if succeeds and table.size > 0 {
    result.rows.size == table.size - 1
      and every i, row in result.rows { are_same_cells(row.cells, table[i + 1]) }
  }

  claim if succeeds and table.size > 0 {
    result.columns.size == table[0].size and every i, column in result.columns {
      every name: Text {
        if name.bytes == table[0][i] { column == unicode.name_key(name) }
      }
    }
  }

  separator = csv.guess_separator(text)
  var reader = csv.named_reader(text, separator)
  spec header = reader.names
  reader.rename_columns(name => unicode.name_key(name))
  prove reader.names.size == header.size
  var sheet = Sheet { columns: reader.names, rows: [] }
  while reader.next() {
    invariant reader.separator_byte() == separator and not reader.is_exact()
    invariant if table.size > 0 {
      sheet.rows.size < table.size
        and table[sheet.rows.size + 1..] == csv.table_of(reader.remaining(), separator)
        and every i, row in sheet.rows { are_same_cells(row.cells, table[i + 1]) }
    }

    sheet.rows.push(Row { line: reader.line, cells: reader.row })
  }

  sheet
}

spec fn are_same_cells(cells: [Text], written: [List<u8>]) -> Bool {
  cells.size == written.size and every i in 0..cells.size { cells[i].bytes == written[i] }
}
