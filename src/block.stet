// The neighborhood, as the operator's list describes it.
import csv
import unicode

// Far more than any generator gives. The bound keeps sums and products of currents in range.
pub type Amps = Int where 0 <= it <= 1_000_000
pub type PositiveAmps = Int where 1 <= it <= 1_000_000

pub table Phase | letter: Str {
  a             | "A"
  b             | "B"
  c             | "C"
}

pub Phase is Shown {
  fn text(self) -> Text { @letter }
}

pub Phase is FromText {
  misfit = "must be A, B or C"

  fn read(text: Str) -> Phase? { Phase.from_name(text.lower_ascii()) }
}

pub type Priority = high | normal | low

pub data Building {
  name: Text,
  phase: Phase,
  amps: PositiveAmps,     // What it draws once it has settled.
  surge: PositiveAmps,    // What it draws at first.
  kind: Text = "",        // Buildings of one kind are expected to surge alike.
  shown_kind: Text = "",  // The kind as progress lines give it, with its spaces as they were typed.
  priority: Priority = :normal,
}

pub type Fault =
  | lost_order  // The first order never arrives.
  | lost_reply  // The first order is obeyed, but its answer is lost.
  | mute        // It obeys every order, and never answers.
  | dead        // It neither obeys nor answers.
  | jammed      // It answers, but doesn't close.
  | no_meter    // The meter never answers.
  | flicker     // The meter never holds still.

// How a building really behaves. Only the simulation gets to see this.
pub data Reality { phase: Phase, amps: Amps, surge: Amps, fault: Fault? = none }

// Both lists are in the file's order.
pub data Block { buildings: List<Building> = [], realities: List<Reality> = [] }

pub data BadList { reason: Text }

data Row {
  name: Text,
  phase: Phase,
  amps: PositiveAmps,
  surge: PositiveAmps,
  kind: Text?,
  priority: Priority?,
  real_amps: Amps?,
  real_surge: Amps?,
  fault: Fault?,
}

Row is csv.Csv

const required_columns: [Str] = ["name", "phase", "amps", "surge"]
const optional_columns: [Str] = ["kind", "priority", "real_amps", "real_surge", "fault"]

spec fn has_distinct_names(buildings: [Building]) -> Bool {
  every building in buildings { buildings.count(other => other.name == building.name) == 1 }
}

// Reads a CSV file that has a row for each building.
pub fn parse(text: Str) -> Block {
  claim if succeeds { has_distinct_names(result.buildings) }

  read_rows(text) catch e {
    match e {
      BadList(problem) => fail problem
      csv.ParseError(problem) => fail BadList { reason: "{problem}" }
      csv.RecordError(problem) => fail BadList { reason: "{problem}" }
    }
  }
}

fn read_rows(text: Str) -> Block {
  claim if succeeds { has_distinct_names(result.buildings) }

  if first_broken_row(text) is some(line) {
    fail BadList { reason: "line {line}: a cell has a line break; look for a stray \" mark" }
  }

  var reader = read_header(text, required_columns, optional_columns)
  options = csv.RecordOptions { allow_missing: optional_columns, trim_cells: true }
  var block = Block {}, names = Set<Text>()
  while reader.next() {
    invariant has_distinct_names(block.buildings)
    invariant every building in block.buildings { names.has(visible_key(building.name)) }

    row = reader.decode<Row>(options)
    if row.mistake() is some(mistake) { fail BadList { reason: "line {reader.line}: {mistake}" } }
    if not names.add(visible_key(row.name)) {
      fail BadList { reason: "line {reader.line}: {row.name} is listed twice" }
    }

    block.buildings.push(row.building())
    block.realities.push(row.reality())
  }

  block
}

// Returns the line on which the first row with a line break in a cell begins. CSV makes one cell of
// all that's between two stray quotes, so such a row may have swallowed other buildings.
fn first_broken_row(text: Str) -> Size? {
  var reader = csv.reader(text, ',')
  loop {
    // A mistake on the row's own line is left for the caller to find, in its turn.
    has_row = reader.next() catch e {
      return if e.line > reader.line { reader.line } else { none }
    }

    if not has_row { return none }
    if reader.row.any(cell => cell.chars.any(is_line_break)) { return reader.line }
  }
}

fn is_line_break(c: Char) -> Bool { c is '\n'..='\r' | '\u{85}' | '\u{2028}' | '\u{2029}' }

// Names and kinds are compared by what the operator can see of them. Arabic text often comes with
// invisible direction marks, so two cells that look the same may differ by those. Pasted text may
// differ in the sort and number of its spaces too.
pub fn visible_key(cell: Str) -> Text {
  unicode.words(cell).map(visible_text).filter(word => not word.is_empty()).join(" ")
}

fn visible_text(cell: Str) -> Text {
  shown = cell.chars.filter(c => not unicode.is_default_ignorable(c) and not c.is_unsafe_to_print())
  unicode.name_key(Text.from_chars(shown))
}

// Returns the id of the building that has this name, as the list compares names.
pub fn Block.find(self, name: Str) -> Size? {
  key = visible_key(name)
  @buildings.find_where(building => visible_key(building.name) == key)
}

// An unknown column is refused, since a misspelled "priority" would send a clinic to the back.
pub fn read_header(text: Str, required: [Str], optional: [Str]) -> csv.Reader {
  var reader = csv.named_reader(text, ',')
  reader.rename_columns(name => name.trim().lower_ascii())
  for column in required {
    if not reader.names.any(name => name == column) {
      fail BadList { reason: "there's no \"{column}\" column" }
    }
  }

  for name in reader.names {
    if not required.has(name) and not optional.has(name) {
      fail BadList { reason: "\"{name}\" isn't a known column" }
    }
  }

  reader
}

pub fn name_mistake(name: Str) -> Text? {
  if visible_key(name).is_empty() { return "the name is blank" }
  if name.chars.any(c => c < ' ') { return "the name has a control character" }
  none
}

fn Row.mistake(self) -> Text? {
  if name_mistake(@name) is some(mistake) { return mistake }
  if @surge < @amps { return "surge is less than amps" }
  if @reality().surge < @reality().amps { return "real_surge is less than the running load" }
  none
}

fn Row.building(self) -> Building {
  Building {
    name: @name,
    phase: @phase,
    amps: @amps,
    surge: @surge,
    kind: visible_key(@kind else ""),
    shown_kind: visible_text(@kind else ""),
    priority: @priority else :normal,
  }
}

fn Row.reality(self) -> Reality {
  amps = @real_amps else @amps
  Reality { phase: @phase, amps, surge: @real_surge else max(@surge, amps), fault: @fault }
}
