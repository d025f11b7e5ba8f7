// Reads the cells of a row as names, lengths, answers, widths and headings. Each reader fails with
// what its cell should have been.
import unicode
import ./file_messages { BadCell, Problem }
import ./file_rules
import ./sheets { Row }
import ./towns { Heading, Length, Meters, Width }

// A row, whose cells are found by the names of their columns.
pub data Cells { columns: [Text], row: read Row }

fn Cells.get(self, column: Str) -> Text? { unicode.trim(@row.cells[try @columns.find(column)]) }

fn Cells.required(self, column: Str) -> Text {
  claim file_rules.cell(@columns, @row, column) == result

  @get(column) else panic("the header was checked")
}

fn Cells.problem(self, column: Str, expected: Str) -> Problem {
  :bad_cell(BadCell { line: @row.line, column, expected })
}

pub fn Cells.name(self, column: Str) -> Text {
  name = @required(column)
  if not name.char_list().any(is_letter_or_digit) { fail @problem(column, "a name") }
  name
}

// Unicode counts a few invisible fillers as letters.
fn is_letter_or_digit(char: Char) -> Bool {
  (unicode.is_letter(char) or unicode.is_digit(char)) and not unicode.is_default_ignorable(char)
}

pub fn Cells.length(self, column: Str) -> Length {
  if @required(column).parse_digits(10) is some(number) and Length.of(number) is some(length) {
    return length
  }

  fail @problem(column, "a whole number from 1 to {u32.max_value()}")
}

pub fn Cells.answer(self, column: Str) -> Bool {
  match unicode.name_key(@required(column)) {
    "yes" | "sí" | "si" => true
    "no" => false
    else => fail @problem(column, "yes or no")
  }
}

pub fn Cells.width_limit(self, column: Str) -> Width? {
  text = @required(column)
  if text.is_empty() { return none }
  parse_width(text) else fail @problem(column, "blank, or meters such as 2.45")
}

// Reads meters, with a decimal point or a decimal comma.
pub fn parse_width(text: Str) -> Width? {
  claim if result is some(width) { file_rules.is_width(text, width) }
  claim if result is none { file_rules.centimeters(text) is none }

  Width.of(try Meters.read(text.replace(",", ".")))
}

// The column is optional. In Spanish, west is O.
pub fn Cells.heading(self, column: Str) -> Heading? {
  match unicode.name_key(try @get(column)) {
    "" => none
    "n" => :north
    "ne" => :northeast
    "e" => :east
    "se" => :southeast
    "s" => :south
    "sw" | "so" => :southwest
    "w" | "o" => :west
    "nw" | "no" => :northwest
    else => fail @problem(column, "blank, or one of N, NE, E, SE, S, SW, W and NW")
  }
}
