// Reads a CSV file that has a row for each building, as the list and the logbook both do.
import csv
import ./spelling { visible_key }

pub data BadSheet { reason: Text }

pub trait NamedRow {
  building_name(self) -> Str
  mistake(self) -> Text?  // What's wrong with the row's other cells, if anything is.
}

// Returns the rows in the file's order, each under its name's `visible_key`.
pub fn read<Row: NamedRow + csv.Csv + Owned>(
  text: Str,
  required: [Str],
  optional: [Str] = [],
) -> Map<Text, Row> {
  claim if succeeds {
    every key, row in result { key == visible_key(row.building_name()) }
  }

  read_rows<Row>(text, required, optional) catch e {
    match e {
      BadSheet(problem) => fail problem
      csv.ParseError(problem) => fail BadSheet { reason: "{problem}" }
      csv.RecordError(problem) => fail BadSheet { reason: "{problem}" }
    }
  }
}

fn read_rows<Row: NamedRow + csv.Csv + Owned>(
  text: Str,
  required: [Str],
  optional: [Str],
) -> Map<Text, Row> {
  var reader = read_header(text, required, optional), rows = Map<Text, Row>()
  options = csv.RecordOptions { allow_missing: optional, trim_cells: true }
  while reader.next() {
    row = reader.decode<Row>(options)
    name = row.building_name()
    key = visible_key(name)
    if key.is_empty() { fail on_line(reader.line, "the name is blank") }
    if name.chars.any(c => c < ' ') {
      fail on_line(reader.line, "the name has a control character")
    }

    if row.mistake() is some(mistake) { fail on_line(reader.line, mistake) }
    if rows.has(key) { fail on_line(reader.line, "{name} is listed twice") }
    rows[key] = row
  }

  rows
}

fn on_line(line: Size, mistake: Str) -> BadSheet { BadSheet { reason: "line {line}: {mistake}" } }

// An unknown column is refused, since a misspelled "priority" would send a clinic to the back.
fn read_header(text: Str, required: [Str], optional: [Str]) -> csv.Reader {
  var reader = csv.named_reader(text, ',')
  reader.rename_columns(name => name.trim().lower_ascii())
  for column in required {
    if not reader.names.any(name => name == column) {
      fail BadSheet { reason: "there's no \"{column}\" column" }
    }
  }

  for name in reader.names {
    if not required.has(name) and not optional.has(name) {
      fail BadSheet { reason: "\"{name}\" isn't a known column" }
    }
  }

  reader
}

// CSV makes one cell of all that's between two stray quotes, so a row with a line break in a cell
// may have swallowed other buildings.
pub fn refuse_line_breaks(text: Str) {
  if first_broken_row(text) is some(line) {
    fail on_line(line, "a cell has a line break; look for a stray \" mark")
  }
}

// Returns the line on which the first row with a line break in a cell begins.
fn first_broken_row(text: Str) -> Size? {
  var reader = csv.reader(text, ',')
  loop {
    // A mistake on the row's own line is left for `read` to find, in its turn.
    has_row = reader.next() catch e {
      return if e.line > reader.line { reader.line } else { none }
    }

    if not has_row { return none }
    if reader.row.any(cell => cell.chars.any(is_line_break)) { return reader.line }
  }
}

fn is_line_break(c: Char) -> Bool { c is '\n'..='\r' | '\u{85}' | '\u{2028}' | '\u{2029}' }
