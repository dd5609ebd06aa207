// The final account: who has power, who was left off and why.
import unicode
import ./block { Phase }
import ./circuit { Circuit }
import ./dispatcher { Dispatcher }
import ./street { Strain }
import ./supply { Breach, Forecast, Limits }

// The ids of the buildings under each heading.
pub data Roll { powered: List<Size> = [], left_off: List<Size> = [], unknown: List<Size> = [] }

spec fn times(ids: [Size], id: Int) -> Int { ids.count(each => each == id) }

pub fn roll_of(circuits: [Circuit]) -> Roll {
  // Every building appears exactly once, and nothing else does.
  claim every id in 0..circuits.size {
    times(result.powered, id) + times(result.left_off, id) + times(result.unknown, id) == 1
  }

  claim result.powered.size + result.left_off.size + result.unknown.size == circuits.size

  // Nobody is said to have power, or to be off, on a guess.
  claim every id in result.powered { circuits[id].stage is :starting | :on | :unmetered }
  claim every id in result.left_off { circuits[id].stage is :waiting | :given_up }

  var roll = Roll {}
  for id, each in circuits {
    invariant every other: Int {
      times(roll.powered, other) + times(roll.left_off, other) + times(roll.unknown, other)
        == if 0 <= other < id { 1 } else { 0 }
    }

    match each.stage {
      :starting | :on | :unmetered => roll.powered.push(id)
      :waiting | :given_up => roll.left_off.push(id)
      :closing | :silent | :opening | :unreachable => roll.unknown.push(id)
    }
  }

  roll
}

pub fn text(outcome: Dispatcher) -> Text {
  roll = roll_of(outcome.board.circuits)
  section("Has power", roll.powered, outcome)
    + section("Left off", roll.left_off, outcome)
    + section("Unknown, so treat as live and check by hand", roll.unknown, outcome)
}

fn section(heading: Str, ids: [Size], outcome: Dispatcher) -> Text {
  if ids.is_empty() { return "" }
  forecast = outcome.board.forecast()
  var rows = List<List<Text>>()
  for id in ids {
    building = outcome.buildings[id]
    rows.push(["  {building.name}", building.phase.letter, detail(outcome, forecast, id)])
  }

  "{heading} ({ids.size})\n{unicode.format_table(rows, [])}\n"
}

fn detail(outcome: Dispatcher, forecast: Forecast, id: Size) -> Text {
  proved require outcome.board.adds_up_to(forecast)

  circuit = outcome.board.circuits[id]
  match circuit.stage {
    :on => "draws {circuit.steady} A"
    :starting | :unmetered => "no steady reading; counted as {circuit.most()} A"
    :closing | :silent | :opening | :unreachable =>
      "its switch didn't answer; counted as {circuit.most()} A"
    :given_up if circuit.peak > 0 =>
      "drew {circuit.peak} A on its last attempt, with {circuit.predicted} A set aside"
    :given_up => "its switch was still open after {circuit.attempts} attempts"
    :waiting => match why_waiting(outcome, forecast, id) {
      :stopped => "the run was stopped while it was waiting"
      :no_room(breach) =>
        "with its {outcome.estimate(id)} A surge, {explain(breach, outcome.board.limits)}"
      :overlooked => "it was overlooked, though there's room for its {outcome.estimate(id)} A surge"
    }
  }
}

// Only a bug could overlook a building. That isn't a panic, since switches have moved by now and
// the operator needs the rest of the account.
type Wait = stopped | no_room(Breach) | overlooked

fn why_waiting(outcome: Dispatcher, forecast: Forecast, id: Size) -> Wait {
  proved require outcome.board.adds_up_to(forecast)
  require outcome.board.circuits[id].stage is :waiting
  claim (result is :stopped) == outcome.was_stopped
  claim if result is :no_room(_) { not outcome.could_start(id) }
  claim if outcome.is_finished() and outcome.overlooks_nobody() { result is not :overlooked }

  if outcome.was_stopped { return :stopped }
  if outcome.obstacle(forecast, id) is some(breach) { :no_room(breach) } else { :overlooked }
}

fn explain(breach: Breach, limits: Limits) -> Text {
  match breach {
    :overload(phase, load) => "phase {phase.letter} could reach {load} A (limit {limits.per_phase})"
    :imbalance(ahead, behind, gap) =>
      "phase {ahead.letter} could lead {behind.letter} by {gap} A (limit {limits.imbalance})"
  }
}

// What each phase carries at the end.
pub fn load_line(forecast: Forecast) -> Text {
  loads = Phase.all.map(phase => {
    (least, most) = (forecast.least.on(phase), forecast.most.on(phase))
    if least == most {
      "{most} A on {phase.letter}"
    } else {
      "{least} to {most} A on {phase.letter}"
    }
  })

  "Load now: {loads.join(", ")}\n"
}

// What the simulated generator really went through.
pub fn strain_lines(strain: Strain, limits: Limits) -> Text {
  peaks = Phase.all.map(phase => "{strain.peaks.on(phase)} A on {phase.letter}")
  var lines = "Simulated peaks: {peaks.join(", ")}; widest gap {strain.widest_gap} A\n"
  if not strain.is_within(limits) {
    lines += "WARNING: the generator went past its limits, as the estimates were too low\n"
  }

  lines
}
