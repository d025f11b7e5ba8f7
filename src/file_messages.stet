// All that the command can say about a street file: why it's refused, and the one warning.
import csv
import ./sheets

pub type Problem =
  | not_utf8
  | bad_csv(csv.ParseError)
  | bad_quotes(sheets.QuoteRefusal)
  | missing_column(Text)
  | bad_cell(BadCell)
  | misspelled_junctions(List<Clash>)
  | lookalike_rows(first_line: Size, second_line: Size)
  | unknown_station(Text)

pub data BadCell { line: Size, column: Text, expected: Text }

// Two junctions' names that are nearly the same, each with the line where it first appears.
pub data Clash { first: Spelling, further: Spelling }
pub data Spelling { name: Text, line: Size }

// Each message is for a line of its own.
pub fn Problem.messages(self) -> List<Text> {
  message: Text = match self {
    :not_utf8 => "the file isn't UTF-8 text"
    :bad_csv(error) => "{error}"
    :bad_quotes(:broken_header(line)) => "line {line}: the names of the columns must be on one line"
    :bad_quotes(:joined_rows(line)) =>
      "line {line}: a quote mark here joins the next row to this one"
        + " (if that's a note, put it on one line)"
    :missing_column(column) => "there's no column named {column}"
    :bad_cell(cell) => "line {cell.line}: {cell.column} must be {cell.expected}"
    :misspelled_junctions(clashes) => return clashes.map(clash => clash.message())
    :lookalike_rows(first, second) =>
      "lines {first} and {second} look like the same street, so remove or rename one"
    :unknown_station(name) => "no street begins or ends at the station, {name}"
  }

  [message]
}

pub fn warning(line: Size) -> Text {
  "line {line}: this row has a line break inside quotes, so check that it hides no street"
}

fn Clash.message(self) -> Text {
  subject = if @first.line == @further.line {
    "line {@first.line} spells"
  } else {
    "lines {@first.line} and {@further.line} spell"
  }

  "{subject} a junction in two ways: {@first.name} and {@further.name}"
}
