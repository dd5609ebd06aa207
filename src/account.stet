// The final account: who has power, who was left off and why.
import unicode
import ./block { Phase }
import ./circuit { Stage }
import ./dispatcher { Dispatcher }
import ./logbook { Finding }
import ./street { Strain }
import ./supply { Breach, Forecast, Limits }

pub data Row { name: Text, phase: Phase, detail: Text }

// The rows under each heading.
pub data Account { powered: List<Row> = [], left_off: List<Row> = [], unknown: List<Row> = [] }

spec fn Account.times(self, name: Text) -> Int {
  @powered.count(row => row.name == name)
    + @left_off.count(row => row.name == name)
    + @unknown.count(row => row.name == name)
}

// Each row is that of a building at one of these stages.
spec fn are_at(rows: [Row], stages: [Stage], outcome: Dispatcher) -> Bool {
  every row in rows {
    any id, building in outcome.buildings {
      row.name == building.name and row.phase == building.phase and stages.has(outcome.stage_of(id))
    }
  }
}

pub fn of(outcome: Dispatcher) -> Account {
  // A panic would lose the account. It would take trillions of buildings to overflow `plus`.
  claim never panics except [supply.Loads.plus]

  // A name has as many rows as it has buildings, which for a list that `block.parse` read is one.
  claim every name: Text {
    result.times(name) == outcome.buildings.count(building => building.name == name)
  }

  // Nobody is said to have power, or to be off, on a guess.
  claim are_at(result.powered, [:starting, :on, :unmetered], outcome)
  claim are_at(result.left_off, [:waiting, :given_up], outcome)
  claim are_at(result.unknown, [:closing, :silent, :opening, :unreachable], outcome)

  forecast = outcome.board.forecast()
  var account = Account {}
  for id, building in outcome.buildings {
    invariant every name: Text {
      account.times(name) == outcome.buildings[..id].count(each => each.name == name)
    }

    row = Row { name: building.name, phase: building.phase, detail: detail(outcome, forecast, id) }
    match outcome.stage_of(id) {
      :starting | :on | :unmetered => account.powered.push(row)
      :waiting | :given_up => account.left_off.push(row)
      :closing | :silent | :opening | :unreachable => account.unknown.push(row)
    }
  }

  account
}

pub fn Account.text(self) -> Text {
  claim never panics

  // The text is the three lists, each under its own heading, and nothing else.
  claim result
    == section("Has power", @powered)
      + section("Left off", @left_off)
      + section("Unknown, so treat as live and check by hand", @unknown)

  section("Has power", @powered)
    + section("Left off", @left_off)
    + section("Unknown, so treat as live and check by hand", @unknown)
}

fn section(heading: Str, rows: [Row]) -> Text {
  // The table that's returned was made from every row, once and in order.
  claim if rows.is_empty() {
    result.is_empty()
  } else {
    any unicode.format_table(lines, _) returned table {
      result == "{heading} ({rows.size})\n{table}\n"
        and lines.size == rows.size
        and every at, row in rows { lines[at] == ["  {row.name}", row.phase.letter, row.detail] }
    }
  }

  if rows.is_empty() { return "" }
  var cells = List<List<Text>>()
  for row in rows { cells.push(["  {row.name}", row.phase.letter, row.detail]) }
  "{heading} ({rows.size})\n{unicode.format_table(cells, [])}\n"
}

fn detail(outcome: Dispatcher, forecast: Forecast, id: Size) -> Text {
  proved require id < outcome.buildings.size and outcome.board.adds_up_to(forecast)

  circuit = outcome.board.circuits[id]
  match circuit.stage {
    :on => "draws {circuit.steady} A"
    :starting | :unmetered => "no steady reading; counted as {circuit.most()} A"
    :closing | :silent | :opening | :unreachable =>
      "its switch didn't answer; counted as {circuit.most()} A"
    :given_up if circuit.peak > 0 =>
      "drew {circuit.peak} A on its last attempt, with {circuit.predicted} A set aside"
    :given_up => "its switch was still open after {circuit.attempts} attempts"
    :waiting => match why_waiting(outcome, forecast, id) {
      :stopped => "the run was stopped while it was waiting"
      :no_room(breach) =>
        "with its {surge_of(outcome, id)}, {explain(breach, outcome.board.limits)}"
      :overlooked => "it was overlooked, though there's room for its {outcome.estimate(id)} A surge"
    }
  }
}

// Only a bug could overlook a building. That isn't a panic, since switches have moved by now and
// the operator needs the rest of the account.
type Wait = stopped | no_room(Breach) | overlooked

fn why_waiting(outcome: Dispatcher, forecast: Forecast, id: Size) -> Wait {
  proved require id < outcome.buildings.size and outcome.board.adds_up_to(forecast)
  require outcome.board.circuits[id].stage is :waiting
  claim (result is :stopped) == outcome.was_stopped
  claim if result is :no_room(_) { not outcome.could_start(id) }
  claim if outcome.is_finished() and outcome.overlooks_nobody() { result is not :overlooked }

  if outcome.was_stopped { return :stopped }
  if outcome.obstacle(forecast, id) is some(breach) { :no_room(breach) } else { :overlooked }
}

// What the logbook is told of each building, in the list's order.
pub fn findings(outcome: Dispatcher) -> List<Finding> {
  // This comes before the account, which a panic would lose.
  claim never panics except [supply.Loads.plus]
  claim result.size == outcome.buildings.size
  claim every id, finding in result {
    finding.name == outcome.buildings[id].name
      and finding.peak == outcome.highest_peak(id)
      and finding.lacked_room
        == (outcome.stage_of(id) is :waiting
          and not outcome.was_stopped
          and not outcome.could_start(id))
  }

  forecast = outcome.board.forecast()
  var found = List<Finding>()
  for id, building in outcome.buildings {
    lacked_room =
      outcome.stage_of(id) is :waiting and why_waiting(outcome, forecast, id) is :no_room(_)
    found.push(Finding { name: building.name, peak: outcome.highest_peak(id), lacked_room })
  }

  found
}

// An estimate is never passed off as the list's figure.
fn surge_of(outcome: Dispatcher, id: Size) -> Text {
  (estimate, listed) = (outcome.estimate(id), outcome.buildings[id].surge)
  if estimate > listed { "{estimate} A surge (listed as {listed} A)" } else { "{estimate} A surge" }
}

fn explain(breach: Breach, limits: Limits) -> Text {
  match breach {
    :overload(phase, load) => "phase {phase.letter} could reach {load} A (limit {limits.per_phase})"
    :imbalance(ahead, behind, gap) =>
      "phase {ahead.letter} could lead {behind.letter} by {gap} A (limit {limits.imbalance})"
  }
}

// What each phase carries at the end.
pub fn load_line(forecast: Forecast) -> Text {
  claim never panics

  loads = Phase.all.map(phase => {
    (least, most) = (forecast.least.on(phase), forecast.most.on(phase))
    if least == most {
      "{most} A on {phase.letter}"
    } else {
      "{least} to {most} A on {phase.letter}"
    }
  })

  "Load now: {loads.join(", ")}\n"
}

// What the simulated generator really went through.
pub fn strain_lines(strain: Strain, limits: Limits) -> Text {
  claim never panics

  peaks = Phase.all.map(phase => "{strain.peaks.on(phase)} A on {phase.letter}")
  var lines = "Simulated peaks: {peaks.join(", ")}; widest gap {strain.widest_gap} A\n"
  if not strain.is_within(limits) {
    lines += "WARNING: the generator went past its limits, as the estimates were too low\n"
  }

  lines
}
