// What's kept from one outage to the next: each building's highest peak, and its turn.
import csv
import ./block { Amps, BadList, visible_key }
import ./turn { Turn }

data Entry { name: Text, peak: Amps = 0, turn: Turn = Turn {} }

// The entries are in the file's order, and each is under its name's `visible_key`.
pub type Logbook { entries: Map<Text, Entry> = Map() }

pub fn Logbook.new() -> Logbook { Logbook {} }

pub fn Logbook.peak(self, name: Str) -> Amps { @entries.get(visible_key(name))?.peak else 0 }

pub fn Logbook.turn(self, name: Str) -> Turn { @entries.get(visible_key(name))?.turn else Turn {} }

// What a run found out about one of its buildings.
pub data Finding { name: Text, peak: Amps, lacked_room: Bool }

pub fn Logbook.after(self, findings: [Finding]) -> Logbook {
  // No peak is lost or lowered, and none rises except to what its own building was found to draw.
  claim every name: Text { result.peak(name) >= @peak(name) }
  claim every finding in findings { result.peak(finding.name) >= finding.peak }
  claim every name: Text {
    result.peak(name) == @peak(name) or any finding in findings {
      visible_key(finding.name) == visible_key(name) and finding.peak == result.peak(name)
    }
  }

  // Whoever lacked room goes ahead of every turn that was logged, and every other turn stays.
  claim every finding in findings {
    not finding.lacked_room or every name: Text { result.turn(finding.name).is_above(@turn(name)) }
  }

  claim every name: Text {
    result.turn(name) == @turn(name) or any finding in findings {
      visible_key(finding.name) == visible_key(name) and finding.lacked_room
    }
  }

  highest = @highest_turn()
  dark_turns = @dark_turns(findings)
  var entries = copy @entries
  for finding in findings {
    edit entry = entries.get_or_insert(visible_key(finding.name), Entry { name: finding.name })
    entry.peak = max(entry.peak, finding.peak)
    if finding.lacked_room {
      entry.turn = highest.plus(1 + count_below(dark_turns, @turn(finding.name)))
    }
  }

  Logbook { entries }
}

// The old turns of the buildings that lacked room, once each and lowest first.
fn Logbook.dark_turns(self, findings: [Finding]) -> List<Turn> {
  var turns = findings.filter(finding => finding.lacked_room).map(finding => @turn(finding.name))
  turns.sort_with((earlier, later) => later.is_above(earlier))
  turns.dedup()
  turns
}

fn count_below(rising: [Turn], turn: Turn) -> Size {
  rising.partition_point(other => turn.is_above(other))
}

fn Logbook.highest_turn(self) -> Turn {
  claim every _, entry in @entries { not entry.turn.is_above(result) }

  var highest = Turn {}
  for _, entry in @entries {
    if entry.turn.is_above(highest) { highest = entry.turn }
  }

  highest
}

data Row { name: Text, peak: Amps?, turn: Turn? }

Row is csv.Csv { is_saved = true }

const columns: [Str] = ["name", "peak", "turn"]

pub fn parse(text: Str) -> Logbook {
  if text.trim_prefix("\u{feff}").is_blank() { return Logbook {} }
  read_rows(text) catch e {
    match e {
      BadList(problem) => fail problem
      csv.ParseError(problem) => fail BadList { reason: "{problem}" }
      csv.RecordError(problem) => fail BadList { reason: "{problem}" }
    }
  }
}

fn read_rows(text: Str) -> Logbook {
  var reader = block.read_header(text, columns, [])
  var entries = Map<Text, Entry>()
  while reader.next() {
    row = reader.decode<Row>(csv.RecordOptions { trim_cells: true })
    if block.name_mistake(row.name) is some(mistake) {
      fail BadList { reason: "line {reader.line}: {mistake}" }
    }

    key = visible_key(row.name)
    if entries.has(key) {
      fail BadList { reason: "line {reader.line}: {row.name} is listed twice" }
    }

    entries[key] = Entry { name: row.name, peak: row.peak else 0, turn: row.turn else Turn {} }
  }

  Logbook { entries }
}

pub fn Logbook.text(self) -> Text {
  // A writer for people would change the spelling of some names.
  var writer = csv.Writer.for_programs(',', line_ending: :lf)
  writer.write_row(columns.map(column => "{column}"))
  for _, entry in @entries {
    writer.write_row([entry.name, "{entry.peak}", "{entry.turn}"])
  }

  writer.take_text()
}
