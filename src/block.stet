// The neighborhood, as the operator's list describes it.
import csv
import ./sheet { NamedRow }
import ./spelling { visible_key, visible_text }

// Far more than any generator gives. The bound keeps sums and products of currents in range.
pub type Amps = Int where 0 <= it <= 1_000_000
pub type PositiveAmps = Int where 1 <= it <= 1_000_000

pub table Phase | letter: Str {
  a             | "A"
  b             | "B"
  c             | "C"
}

pub Phase is Shown {
  fn text(self) -> Text { @letter }
}

pub Phase is FromText {
  misfit = "must be A, B or C"

  fn read(text: Str) -> Phase? { Phase.from_name(text.lower_ascii()) }
}

pub type Priority = high | normal | low

pub data Building {
  name: Text,
  phase: Phase,
  amps: PositiveAmps,   // What it draws once it has settled.
  surge: PositiveAmps,  // What it draws at first.

  // Buildings of one kind are expected to surge alike. Neither of these is what was typed.
  kind: Text = "",        // The cell's `visible_key`, by which kinds are compared.
  shown_kind: Text = "",  // Its `visible_text`, which progress lines give.

  priority: Priority = :normal,
}

pub type Fault =
  | lost_order  // The first order never arrives.
  | lost_reply  // The first order is obeyed, but its answer is lost.
  | mute        // It obeys every order, and never answers.
  | dead        // It neither obeys nor answers.
  | jammed      // It answers, but doesn't close.
  | no_meter    // The meter never answers.
  | flicker     // The meter never holds still.

// How a building really behaves. Only the simulation gets to see this.
pub data Reality { phase: Phase, amps: Amps, surge: Amps, fault: Fault? = none }

// Both lists are in the file's order.
pub data Block { buildings: List<Building> = [], realities: List<Reality> = [] }

data Row {
  name: Text,
  phase: Phase,
  amps: PositiveAmps,
  surge: PositiveAmps,
  kind: Text?,
  priority: Priority?,
  real_amps: Amps?,
  real_surge: Amps?,
  fault: Fault?,
}

Row is csv.Csv

Row is NamedRow {
  fn building_name(self) -> Str { @name }

  fn mistake(self) -> Text? {
    if @surge < @amps { return "surge is less than amps" }
    if @reality().surge < @reality().amps { return "real_surge is less than the running load" }
    none
  }
}

const required_columns: [Str] = ["name", "phase", "amps", "surge"]
const optional_columns: [Str] = ["kind", "priority", "real_amps", "real_surge", "fault"]

spec fn has_distinct_names(buildings: [Building]) -> Bool {
  every building in buildings { buildings.count(other => other.name == building.name) == 1 }
}

// Reads a CSV file that has a row for each building.
pub fn parse(text: Str) -> Block {
  claim if succeeds { has_distinct_names(result.buildings) }

  sheet.refuse_line_breaks(text)
  rows = sheet.read<Row>(text, required_columns, optional_columns)
  var block = Block {}
  for _, row in rows {
    invariant has_distinct_names(block.buildings)
    invariant every building in block.buildings { not _rest.has(visible_key(building.name)) }

    block.buildings.push(row.building())
    block.realities.push(row.reality())
  }

  block
}

// Returns the id of the building that has this name, as the list compares names.
pub fn Block.find(self, name: Str) -> Size? {
  key = visible_key(name)
  @buildings.find_where(building => visible_key(building.name) == key)
}

fn Row.building(self) -> Building {
  Building {
    name: @name,
    phase: @phase,
    amps: @amps,
    surge: @surge,
    kind: visible_key(@kind else ""),
    shown_kind: visible_text(@kind else ""),
    priority: @priority else :normal,
  }
}

fn Row.reality(self) -> Reality {
  amps = @real_amps else @amps
  Reality { phase: @phase, amps, surge: @real_surge else max(@surge, amps), fault: @fault }
}
