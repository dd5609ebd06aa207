import sim
import ./block
import ./radio { Radio, Simulation }
import ./street { Strain, Street }
import ./supply { Loads }

data Run { outcome: Dispatcher, strain: Strain, elapsed: Duration }

fn run(rows: Str, limits: Limits) -> Run {
  listed = block.parse("name,phase,amps,surge,kind,real_surge,fault\n{rows}")
  pace = Pace.new(1)
  with Simulation = Street.new(listed.realities) {
    outcome = with Switches = (Radio { pace }) { restore(listed.buildings, limits, pace) }
    Run { outcome, strain: Simulation.strain(), elapsed: pace.elapsed() }
  }
}

fn Run.stages(self) -> List<Stage> { @outcome.board.circuits.map(each => each.stage) }

const roomy = Limits { per_phase: 100, imbalance: 100 }

test "three phases take no longer than one" {
  one = run("x,A,10,30,x,,", roomy)
  three = run("x,A,10,30,x,,\ny,B,10,30,y,,\nz,C,10,30,z,,", roomy)
  expect three.stages() == [:on, :on, :on]
  expect three.elapsed < one.elapsed + 1s
}

test "surges that don't fit together take turns" {
  done = run("x,A,10,60,x,,\ny,A,10,60,y,,\nz,A,10,60,z,,", roomy)
  expect done.stages() == [:on, :on, :on]
  expect done.strain.peaks == Loads { a: 80 }
}

test "a revised estimate keeps the generator within its limit" {
  // As listed, y and z would start together, and then really draw 130 A with x.
  done = run("x,A,10,30,homes,60,\ny,A,10,30,homes,60,\nz,A,10,30,homes,60,", roomy)
  expect done.stages() == [:on, :on, :on]
  expect done.strain.peaks == Loads { a: 80 }
}

// The stages of a faulty building, and of one that only fits if the first isn't counted as 60 A.
fn after_fault(fault: Str) -> List<Stage> {
  run("x,A,10,60,x,,{fault}\ny,A,10,50,y,,", roomy).stages()
}

test "each fault ends in what's really known" {
  expect after_fault(each("lost_order", "lost_reply")) == [:on, :on]
  expect after_fault(each("mute", "dead")) == [:unreachable, :waiting]
  expect after_fault(each("no_meter", "flicker")) == [:unmetered, :waiting]
  expect after_fault("jammed") == [:given_up, :on]
}

test "an empty block is finished at once" { expect run("", roomy).stages().is_empty() }
