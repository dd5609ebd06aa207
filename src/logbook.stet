// What's kept from one outage to the next: each building's highest peak, and its turn.
import csv
import ./block { Amps }
import ./sheet { NamedRow }
import ./spelling { visible_key }
import ./turn { Turn }

data Entry { name: Text, peak: Amps = 0, turn: Turn = Turn {} }

// The entries are in the file's order, and each is under its name's `visible_key`.
pub type Logbook { entries: Map<Text, Entry> = Map() }

pub fn Logbook.new() -> Logbook { Logbook {} }

pub fn Logbook.peak(self, name: Str) -> Amps { @entries.get(visible_key(name))?.peak else 0 }

pub fn Logbook.turn(self, name: Str) -> Turn { turn_at(@entries, visible_key(name)) }

fn turn_at(entries: Map<Text, Entry>, key: Str) -> Turn { entries.get(key)?.turn else Turn {} }

// What a run found out about one of its buildings.
pub data Finding { name: Text, peak: Amps, lacked_room: Bool }

pub fn Logbook.after(self, findings: [Finding]) -> Logbook {
  // No peak is lost or lowered, and none rises except to what its own building was found to draw.
  claim every name: Text { result.peak(name) >= @peak(name) }
  claim every finding in findings { result.peak(finding.name) >= finding.peak }
  claim every name: Text {
    result.peak(name) == @peak(name) or any finding in findings {
      visible_key(finding.name) == visible_key(name) and finding.peak == result.peak(name)
    }
  }

  // Whoever lacked room goes ahead of every turn that was logged, and every other turn stays.
  claim every finding in findings {
    not finding.lacked_room or every name: Text { result.turn(finding.name).is_above(@turn(name)) }
  }

  claim every name: Text {
    result.turn(name) == @turn(name) or any finding in findings {
      visible_key(finding.name) == visible_key(name) and finding.lacked_room
    }
  }

  // Those who lacked room keep their order, and their ties.
  claim every one in findings {
    every other in findings {
      if one.lacked_room and other.lacked_room {
        result.turn(one.name).is_above(result.turn(other.name))
          == @turn(one.name).is_above(@turn(other.name))
      }
    }
  }

  highest = @highest_turn()
  dark_turns = @dark_turns(findings)
  var entries = copy @entries
  for at, finding in findings {
    invariant every key: Text {
      turn_at(entries, key) == turn_at(@entries, key)
        or any done in findings[..at] { visible_key(done.name) == key and done.lacked_room }
    }

    invariant every done in findings[..at] {
      key = visible_key(done.name)
      not done.lacked_room
        or turn_at(entries, key).number.value()
          == highest.number.value() + 1 + count_below(dark_turns, turn_at(@entries, key))
    }

    key = visible_key(finding.name)
    edit entry = entries.get_or_insert(key, Entry { name: finding.name })
    entry.peak = max(entry.peak, finding.peak)
    if finding.lacked_room {
      entry.turn = highest.plus(1 + count_below(dark_turns, turn_at(@entries, key)))
    }
  }

  prove every one in findings {
    every other in findings {
      (one_key, other_key) = (visible_key(one.name), visible_key(other.name))
      if one.lacked_room and other.lacked_room {
        turn_at(entries, one_key).is_above(turn_at(entries, other_key))
          == turn_at(@entries, one_key).is_above(turn_at(@entries, other_key))
      }
    }
  } by {
    counts_keep_order(
      dark_turns,
      turn_at(@entries, visible_key(one.name)),
      turn_at(@entries, visible_key(other.name)),
    )
  }

  Logbook { entries }
}

// The old turns of the buildings that lacked room, once each and lowest first.
fn Logbook.dark_turns(self, findings: [Finding]) -> List<Turn> {
  claim never_fall(result)
  claim every finding in findings {
    not finding.lacked_room or result.has(turn_at(@entries, visible_key(finding.name)))
  }

  var turns = List<Turn>()
  for finding in findings {
    if finding.lacked_room { turns.push(turn_at(@entries, visible_key(finding.name))) }
  }

  turns.sort_with((earlier, later) => later.is_above(earlier))
  turns.dedup()
  turns
}

spec fn never_fall(turns: [Turn]) -> Bool {
  every later in 0..turns.size {
    every earlier in 0..later { not turns[earlier].is_above(turns[later]) }
  }
}

fn count_below(rising: [Turn], turn: Turn) -> Size {
  proved require never_fall(rising)
  claim result <= rising.size
  claim every at, other in rising { (at < result) == turn.is_above(other) }

  rising.partition_point(other => turn.is_above(other))
}

proof fn counts_keep_order(rising: List<Turn>, one: Turn, other: Turn) {
  require never_fall(rising)
  claim if rising.has(one) and rising.has(other) {
    (count_below(rising, one) > count_below(rising, other)) == one.is_above(other)
  }
}

fn Logbook.highest_turn(self) -> Turn {
  claim every _, entry in @entries { not entry.turn.is_above(result) }

  var highest = Turn {}
  for _, entry in @entries {
    if entry.turn.is_above(highest) { highest = entry.turn }
  }

  highest
}

data Row { name: Text, peak: Amps?, turn: Turn? }

// `is_saved` has the compiler refuse a change to `Row` that couldn't read the logbooks that
// operators already have. It compares the type with its record in saved/.
Row is csv.Csv { is_saved = true }

Row is NamedRow {
  fn building_name(self) -> Str { @name }
  fn mistake(self) -> Text? { none }
}

const columns: [Str] = ["name", "peak", "turn"]

pub fn parse(text: Str) -> Logbook {
  if text.trim_prefix("\u{feff}").is_blank() { return Logbook {} }

  var entries = Map<Text, Entry>()
  for key, row in take sheet.read<Row>(text, columns) {
    entries[key] = Entry { name: row.name, peak: row.peak else 0, turn: row.turn else Turn {} }
  }

  Logbook { entries }
}

pub fn Logbook.text(self) -> Text {
  // A writer for people would change the spelling of some names.
  var writer = csv.Writer.for_programs(',', line_ending: :lf)
  writer.write_row(columns.map(column => "{column}"))
  for _, entry in @entries {
    writer.write_row([entry.name, "{entry.peak}", "{entry.turn}"])
  }

  writer.take_text()
}
