import random
import unicode
import ./line_breaks { LineBreak }
import ./towns { Heading, Length }

const header = "street,from,to,meters,one_way,max_width,inspect\n"

// The messages for a file that's refused, with the station at A.
fn refusal(file: [u8]) -> Text? {
  _ = parse(file, "A", 2.5) catch problem { return problem.messages().join("\n") }
  none
}

test "each row is a street" {
  expect parse("{header}Prat,A,B,120,yes,,no\nColón,B,C,80,no,2.45,yes\n", "B", 2.5).town == Town {
    junctions: ["A", "B", "C"],
    streets: [
      Street { name: "Prat", from: 0, to: 1, meters: 120, is_one_way: true },
      Street { name: "Colón", from: 1, to: 2, meters: 80, max_width: 2.45, is_listed: true },
    ],
    station: 1,
    truck_width: 2.5,
  }
}

test "a junction is the same whatever its case or the spaces around it" {
  town = parse("{header}Prat,Ñuble,B,1,no,,no\nColón, b ,ÑUBLE,1,no,,no\n", "ñuble", 2.5).town
  expect town.junctions == ["Ñuble", "B"] and town.station == 0
  expect town.streets[1].from == 1 and town.streets[1].to == 0
}

test "a Chilean spreadsheet's export is read" {
  file = "\u{feff}Inspect;Street;From;To;Meters;One_way;Max_width;Notes\r\n"
    + "Sí;Prat;A;B;120;No;2,8;cuesta\r\n;;;;;;;\r\n"
  expect parse(file, "A", 2.5).town.streets
    == [Street { name: "Prat", from: 0, to: 1, meters: 120, max_width: 2.8, is_listed: true }]
}

test "an empty row is ignored, however short it is, and even above the header" {
  empty = each(" ", ",,", ",,,,,,")
  row = "Prat,A,B,1,no,,no\n"
  expect refusal("{header}{row}{empty}\n") is none
  expect refusal("{empty}\n{header}{row}") is none
}

fn with_headings(cells: [Str]) -> Text {
  "heading,{header}" + cells.map(cell => "{cell},Prat {cell},A,B,1,no,,no\n").join("")
}

test "a heading is a point of the compass, or blank" {
  file = with_headings(["N", "NE", "E", "SE", "S", "SW", "W", "NW", "", "so", "o", "no"])
  headings = parse(file, "A", 2.5).town.streets.map(street => street.heading)
  for index, heading in Heading.all { expect headings[index] == heading }
  expect headings[8..] == [none, :southwest, :west, :northwest]
  expect refusal(with_headings(["up"]))
    == "line 2: heading must be blank, or one of N, NE, E, SE, S, SW, W and NW"
}

test "a bad cell is refused with its line and column" {
  expect refusal("{header}Prat,A,B,1,no,,no\n ,A,B,1,no,,no") == "line 3: street must be a name"
  expect refusal("{header}Prat,A,,1,no,,no") == "line 2: to must be a name"
  expect refusal("{header}Prat,A,B,{each("0", "-1", "1.500", "", "4294967296")},no,,no")
    == "line 2: meters must be a whole number from 1 to 4294967295"
  expect refusal("{header}Prat,A,B,1,,,no") == "line 2: one_way must be yes or no"
  expect refusal("{header}Prat,A,B,1,no,,maybe") == "line 2: inspect must be yes or no"
  expect refusal("{header}Prat,A,B,1,no,{each("0", "-2", "2.499", "wide")},no")
    == "line 2: max_width must be blank, or meters such as 2.45"
}

test "a name that can't be seen is refused, as a blank one is" {
  expect refusal("{header}Prat,A,{each("\u{200b}", "\u{feff}")},1,no,,no")
    == "line 2: to must be a name"
}

test "a bad file is refused" {
  expect refusal([0xf1]) == "the file isn't UTF-8 text"
  expect refusal("") == "there's no column named street"
  expect refusal(header.replace("max_width", "width")) == "there's no column named max_width"
  expect refusal("{header}Prat,A,B,1,no,2,5,no") is some(message) and message.contains("line 2")
  expect refusal("{header}Prat,B,C,1,no,,no") == "no street begins or ends at the station, A"
}

test "a column that's there twice is refused, since the two could disagree" {
  file = "{each("one_way", " One_Way")},{header}no,Prat,A,B,1,yes,,no"
  expect parse(file, "A", 2.5) fails :bad_csv(csv.ParseError { kind: :duplicate_column, .. })
}

test "ditto marks that would hide a street are refused" {
  in_names = "{header}Prat,A,B,1,no,,yes\n\",B,C,1,no,,yes\n\",C,A,1,no,,yes\n"
  in_notes = header.replace("\n", ",notes\n")
    + "Prat,A,B,1,no,,yes,ripio\nPrat,B,C,1,no,,yes,\"\nPrat,C,A,1,no,,yes,\"\n"
  expect refusal(each(in_names, in_notes))
    == "line 3: a quote mark here joins the next row to this one (if that's a note, put it on one line)"
}

test "a header whose quotes have taken in a row is refused" {
  file = "notes,{header.trim()},\"crew\nripio\",Prat,A,B,1,no,,yes,Ana\n"
    + "ripio,Prat,A,C,1,no,,yes,\"Ana\nripio\",Prat,A,D,1,no,,yes,Ana\n"
  expect refusal(file) == "line 1: the names of the columns must be on one line"
}

test "a lone CR in the header gets a warning, as in any row" {
  file = "\n{header.trim()},\"notes\rPrat,A,C\"\nPrat,A,B,1,no,,yes,\n"
  expect parse(file, "A", 2.5).warning_lines == [2]
}

test "a note may have several lines" {
  expect refusal("notes,{header}\"ripio, cuesta\nperro bravo\",Prat,A,B,1,no,,yes\n") is none
}

test "a note may end in a line with no letters, above notes that have another separator" {
  (own, other) = each((",", ";"), (";", ","), ("\t", ","), ("|", ";"))
  file = header.replace("\n", ",notes\n")
    + "Prat,A,B,1,no,,yes,\"Llamar antes\n{each("912345678", "")}\"\n"
    + "Colón,B,C,1,no,,yes,roto/ avisar\nLautaro,C,D,1,no,,yes,sin tapa/ avisar\n"
  expect refusal(file.replace(",", own).replace("/", other)) is none
}

const misleading_rows = "Prat;A;B;1;no;;yes;\"roto, avisar\nrevisar, pintar\"\n"
  + "Colón;B;C;1;no;;yes;\"sin tapa, avisar\nrevisar, pintar\"\n"

test "a missing column is named, whatever the notes say" {
  expect refusal("street;from;to;meters;one_way;width;inspect;notes\n{misleading_rows}")
    == "there's no column named max_width"
  expect refusal("calle;desde;hasta;metros;sentido;ancho;revisar;notas\n{misleading_rows}")
    == "there's no column named street"
}

test "a column's name may have other separators in it, and even a whole header" {
  name = each("notes,,,,,,,,,", "notes,{header.trim()}")
  expect refusal("street;from;to;meters;one_way;max_width;inspect;{name}\n{misleading_rows}")
    is none
}

test "two rows with the same ends are two streets, if a turn list can tell them apart" {
  other = each(
    "E,Colón,A,B,100,yes,,yes",
    "NE,Prat,A,B,100,yes,,yes",
    "W,Prat,B,A,100,yes,,yes",  // These two are the far side of a divided avenue.
    ",Prat,B,A,100,yes,,yes",
  )

  expect parse("heading,{header}E,Prat,A,B,100,yes,,yes\n{other}", "A", 2.5).town.streets.size == 2
}

test "a bad row or cell is reported before a spelling" {
  misspelled = "{header}Prat,Peña,Pena,1,no,,no\n"
  expect refusal("{misspelled}Prat,A,B,1,,,no") == "line 3: one_way must be yes or no"
  expect parse("{misspelled}Prat,A,B", "A", 2.5) fails :bad_csv(_)
}

test "a station whose name is only nearly a junction's is unknown" {
  expect refusal("{header}Prat,Á,B,1,no,,no") == "no street begins or ends at the station, A"
}

test "a damaged file is read or refused, and never causes a panic" (position: u16, new_byte: u8?) {
  var file = copy "{header}\"Prat\",A,B,120,yes,,no\nColón,B,C,80,no,2.45,yes\n".bytes
  index = Int(position) % file.size
  if new_byte is some(byte) { file[index] = byte } else { file.truncate(index) }
  _ = refusal(file)
}

// The ways in which a cell can be written, beside what each one means. The names in a family are
// nearly the same.
table Place | written: Str      | meaning: Int | family: Int {
  cuartel   | "Cuartel"         | 0            | 0
  shouted   | " CUARTEL\u{a0}"  | 0            | 0
  nuble     | "Ñuble"           | 1            | 1
  two_chars | "n\u{303}uble"    | 1            | 1
  no_accent | "Nuble"           | 2            | 1
  hidden    | "Ñu\u{ad}ble"     | 4            | 1
  spaced    | "Prat,  1; \"2\"" | 5            | 2
  separated | "Prat, 1; \"2\""  | 3            | 2
}

table Answer | written: Str | meaning: Bool {
  yes        | "yes"        | true
  accented   | " SÍ"        | true
  si         | "si"         | true
  no         | "no"         | false
  padded_no  | "No "        | false
}

type Centimeters = Int where 1 <= it <= 999

data Draft {
  name: Place,
  from: Place,
  to: Place,
  meters: Length,
  one_way: Answer,
  max_width: Centimeters?,
  inspect: Answer,
  heading: Heading?,
  has_decimal_comma: Bool,
  follows_empty_row: Bool,
}

const draft_columns: List<Text> = [
  "Street", "FROM", "to", " meters", "one_way", "max_width", "inspect", "heading", "notes",
]

const compass_points: List<Text> = ["N", "NE", "E", "SE", "S", "SW", "W", "NW"]

fn Draft.cells(self, note: Str) -> List<Text> {
  decimal_sign = if @has_decimal_comma { "," } else { "." }
  width: Text = @max_width.map(cm => "{cm / 100}{decimal_sign}{(cm % 100).zero_pad(2)}") else ""
  heading: Text = @heading.map(point => compass_points[Int(point)]) else ""
  [
    @name.written,
    @from.written,
    @to.written,
    "{@meters}",
    @one_way.written,
    width,
    @inspect.written,
    heading,
    note,
  ]
}

table Separator | byte: csv.Separator {
  comma         | ','
  semicolon     | ';'
  tab           | '\t'
  bar           | '|'
}

fn Separator.written(self) -> Text { "{Char(@byte)}" }

// Writes a file whose columns are in an order that depends on the seed.
fn file_of(drafts: [Draft], separator: Separator, seed: u64, notes: [Text] = []) -> Text {
  var order = List.filled_by(draft_columns.size, column => column), rng = random.new(seed)
  rng.shuffle(edit order)

  var writer = csv.Writer.for_programs(separator.byte)
  writer.write_row(order.map(column => draft_columns[column]))
  for index, draft in drafts {
    if draft.follows_empty_row { writer.write_row(order.map(_ => "")) }
    cells = draft.cells(notes.get(index) else "no")
    writer.write_row(order.map(column => cells[column]))
  }

  writer.take_text()
}

// The line that a draft is on, in `file_of` them.
fn line_of(drafts: [Draft], index: Size) -> Int {
  2 + index + drafts[..index + 1].count(draft => draft.follows_empty_row)
}

fn model_spellings(drafts: [Draft]) -> List<Text> {
  ends = drafts.flat_map(draft => [draft.from, draft.to])
  var messages = List<Text>()
  for at, end in ends {
    if ends[..at].any(other => other.meaning == end.meaning) { continue }
    first = ends[..at].find_where(other => other.family == end.family) else continue
    (line, further_line) = (line_of(drafts, first / 2), line_of(drafts, at / 2))
    subject = if line == further_line {
      "line {line} spells"
    } else {
      "lines {line} and {further_line} spell"
    }

    names = "{unicode.trim(ends[first].written)} and {unicode.trim(end.written)}"
    messages.push("{subject} a junction in two ways: {names}")
  }

  messages
}

fn is_doubled(a: Draft, b: Draft) -> Bool {
  if a.name.family != b.name.family { return false }
  is_divided = a.one_way.meaning and b.one_way.meaning
  is_along = a.from.meaning == b.from.meaning and a.to.meaning == b.to.meaning
  is_against = a.from.meaning == b.to.meaning and a.to.meaning == b.from.meaning
  (is_along and may_be_apart_by(a, b, 0))
    or (is_against and may_be_apart_by(a, b, 4) and not is_divided)
}

fn may_be_apart_by(a: Draft, b: Draft, eighths: Int) -> Bool {
  (some(one), some(other)) = (a.heading, b.heading) else return true
  (Int(one) - Int(other)).abs() == eighths
}

// What should be said of the slips in a drawn file, or none if it has none.
fn model_slips(drafts: [Draft]) -> Text? {
  misspelled = model_spellings(drafts)
  if not misspelled.is_empty() { return misspelled.join("\n") }

  for later, draft in drafts {
    earlier = drafts[..later].find_where(other => is_doubled(other, draft)) else continue
    lines = "lines {line_of(drafts, earlier)} and {line_of(drafts, later)}"
    return "{lines} look like the same street, so remove or rename one"
  }

  none
}

// Leaves out each draft that would add a slip to the ones before it.
fn without_slips(drafts: [Draft]) -> List<Draft> {
  var kept = List<Draft>()
  for draft in drafts {
    if model_slips(kept + [draft]) is none { kept.push(draft) }
  }

  kept
}

test "a drawn file is refused for exactly its slips, and before its station is looked for" (
  drafts: List<Draft>,
  last: Draft,
  seed: u64,
) {
  // In a long file, the spellings would nearly always hide the doubled streets.
  for rows in [drafts + [last], without_slips(drafts) + [last]] {
    expect refusal(file_of(rows, :comma, seed))
      == (model_slips(rows) else "no street begins or ends at the station, A")
  }
}

table Blank | written: Str {
  nothing   | ""
  space     | " "
  tab       | "\t"
  no_break  | "\u{a0}"
}

data EmptyRow { position: u8, cells: List<Blank> }

test "empty rows make no difference, wherever they are and whatever their length" (
  drawn: List<Draft>,
  empty_rows: List<EmptyRow>,
  seed: u64,
) {
  drafts = without_slips(drawn)
  first = drafts.first() else return
  separator = each(Separator.all)
  file = file_of(drafts, separator, seed)
  town = parse(file, first.to.written, 2.5).town

  var lines = file.lines().map(line => Text(line))
  for row in empty_rows {
    line = row.cells.map(cell => cell.written).join(separator.written())
    lines.insert(Int(row.position) % (lines.size + 1), line)
  }

  expect parse(lines.join("\n"), first.to.written, 2.5).town == town
}

table Word | written: Str {
  nothing  | ""
  letters  | "roto"
  digits   | "912345678"
  quote    | "\""
  column   | "street"
}

data NoteLine { words: List<Word>, end: LineBreak }
data Note { lines: List<NoteLine>, last_line: List<Word> }

// With a separator between its words, a note looks like rows.
fn Note.text(self, separator: Separator) -> Text {
  @lines.map(line => joined(line.words, separator) + line.end.written).join("")
    + joined(@last_line, separator)
}

fn joined(words: [Word], separator: Separator) -> Text {
  words.map(word => word.written).join(separator.written())
}

test "what the notes say never changes the town, unless they look like stray quotes" (
  drawn: List<Draft>,
  drawn_notes: [Note; 3],
  seed: u64,
) {
  (own, in_notes) = (each(Separator.all), each(Separator.all))
  drafts = without_slips(drawn)
  station = drafts.first()?.to else return
  notes = List.filled_by(drafts.size, index => drawn_notes[index % 3].text(in_notes))
  file = file_of(drafts, own, seed, notes)

  looks_stray = any index in 0..drafts.size {
    cells = drafts[index].cells(notes[index])
    not drawn_notes[index % 3].lines.is_empty()
      and cells.join("").count(own.written()) >= cells.size - 1
  }

  if looks_stray {
    expect parse(file, station.written, 2.5) fails :bad_quotes(:joined_rows(_))
  } else {
    plain = parse(file_of(drafts, :comma, seed), station.written, 2.5)
    expect parse(file, station.written, 2.5).town == plain.town
  }
}

const non_letters = "\"'-–_.,;?¿*/#=+°´”\u{3003}→🚒 \u{a0}\u{ad}\u{200b}\u{301}\u{1b}\u{3164}"
const letters_and_digits = "qZÑøЖλ街ب07٣７"

test "a street, from or to is a name exactly if it has a letter or a digit" (
  drawn_non_letters: List<u8>,
  letter: u8?,
  position: u8,
) {
  (index, column) = each((0, "street"), (1, "from"), (2, "to"))
  var chars = drawn_non_letters.map(number => char_from(non_letters, number))
  if letter is some(number) {
    chars.insert(Int(position) % (chars.size + 1), char_from(letters_and_digits, number))
  }

  var cells: List<Text> = ["Prat", "B", "C", "1", "no", "", "no"]
  cells[index] = chars.join("")
  var writer = csv.Writer.for_programs(',')
  writer.write_row(cells)
  expect refusal("{header}Colón,A,D,1,no,,no\n{writer.take_text()}")
    == if letter is none { some("line 3: {column} must be a name") } else { none }
}

fn char_from(choices: Str, number: u8) -> Text {
  "{choices.char_list()[Int(number) % choices.char_count()]}"
}

type QuotePlace = before | behind | instead
data StrayQuote { line: u8, place: QuotePlace }

// Two marks in one column can leave a file as legal CSV, with rows of the right length.
data QuotePair { column: u8, quotes: [StrayQuote; 2] }

test "wherever quote marks stray, a file is refused or has a street for each line" (
  pairs: List<QuotePair>,
) {
  lines =
    ["notes,{header.trim()},crew"] + List.filled_by(4, at => "ripio,Prat,A,B{at},1,no,,yes,Ana")
  expect refusal(lines.join("\n")) is none

  var cells = lines.map(line => line.split(',').map(cell => Text(cell)))
  for pair in pairs {
    for quote in pair.quotes {
      edit row = cells[Int(quote.line) % lines.size]
      edit cell = row[Int(pair.column) % row.size]
      cell = match quote.place {
        :before => "\"{cell}"
        :behind => "{cell}\""
        :instead => "\""
      }
    }

    file = parse(cells.map(row => row.join(",")).join("\n"), "A", 2.5) catch _ { continue }
    expect file.town.streets.size == lines.size - 1
  }
}

test "every row reaches the town as it was written" (drawn: List<Draft>, seed: u64) {
  drafts = without_slips(drawn)
  station = drafts.last()?.to else return
  separator = each(Separator.all)
  file = file_of(drafts, separator, seed)
  town = parse(file, station.written, 2.5).town

  var places = List<Place>()  // in the spelling that comes first
  for place in drafts.flat_map(draft => [draft.from, draft.to]) {
    if not places.any(known => known.meaning == place.meaning) { places.push(place) }
  }

  meanings = places.map(place => place.meaning)
  expect town.junctions == places.map(place => Text(unicode.trim(place.written)))
  expect meanings[town.station] == station.meaning and town.streets.size == drafts.size
  for index, draft in drafts {
    street = town.streets[index]
    expect street.name == unicode.trim(draft.name.written)
    expect (meanings[street.from], meanings[street.to]) == (draft.from.meaning, draft.to.meaning)
    expect street.meters == draft.meters and street.heading == draft.heading
    expect street.is_one_way == draft.one_way.meaning and street.is_listed == draft.inspect.meaning
    expect street.max_width.map(width => width.units) == draft.max_width.map(cm => Int(cm))
  }
}
