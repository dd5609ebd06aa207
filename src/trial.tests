// How the crew's tests restore a block, and look at the outcome.
import tasks
import ./block { Block, Phase }
import ./circuit { Stage }
import ./crew
import ./dispatcher { Dispatcher }
import ./logbook { Logbook }
import ./pace { Pace }
import ./radio { Radio, Simulation }
import ./street { Strain, Street }
import ./supply { Limits }
import ./switches { Switches }

pub data Trial {
  listed: Block,
  limits: Limits,
  logged: Logbook = Logbook.new(),
  named: Size? = none,
  stop_at: Duration = forever,
}

// This uses whichever link the test provides, such as a `Wire`.
pub fn Trial.restore(self) -> Dispatcher {
  tasks.cancel_when(
    () => crew.restore(@listed.buildings, @limits, Pace.new(1), @logged, @named),
    () => { _ = tasks.sleep(@stop_at) },
  )
}

// The same, over the program's own link. It also returns what the generator went through.
pub fn Trial.restore_by_radio(self) -> (Dispatcher, Strain) {
  with Simulation = Street.new(@listed.realities) {
    outcome = with Switches = (Radio { pace: Pace.new(1) }) { @restore() }
    (outcome, Simulation.strain())
  }
}

pub fn stages(outcome: Dispatcher) -> List<Stage> { outcome.board.circuits.map(each => each.stage) }

// Works out from the final stages whether a surge would fit, without the board's help.
pub fn has_room(outcome: Dispatcher, limits: Limits, phase: Phase, surge: Int) -> Bool {
  var counted = [0; 3], certain = [0; 3]
  counted[Int(phase)] = surge
  for each in outcome.board.circuits {
    line = Int(each.phase)
    if each.stage is :on {
      counted[line] += each.steady
      certain[line] += each.steady
    }

    if each.stage is :unreachable | :unmetered { counted[line] += max(each.predicted, each.peak) }
  }

  [0, 1, 2].all(line => {
    counted[line] <= limits.per_phase
      and [1, 2].all(next => counted[line] - certain[(line + next) % 3] <= limits.imbalance)
  })
}
