import ./block { Block, Fault, Phase, Priority, Reality }
import ./radio { Radio, Simulation }
import ./street { Strain, Street }
import ./supply { Loads }

data Run { outcome: Dispatcher, strain: Strain, elapsed: Duration }

fn parse(rows: Str) -> Block {
  block.parse("name,phase,amps,surge,kind,real_surge,fault\n{rows}")
}

fn run(rows: Str, limits: Limits) -> Run { run_block(parse(rows), limits) }

fn run_block(listed: Block, limits: Limits) -> Run {
  pace = Pace.new(1)
  with Simulation = Street.new(listed.realities) {
    outcome = with Switches = (Radio { pace }) { restore(listed.buildings, limits, pace) }
    Run { outcome, strain: Simulation.strain(), elapsed: pace.elapsed() }
  }
}

fn Run.stages(self) -> List<Stage> { @outcome.board.circuits.map(each => each.stage) }

const roomy = Limits { per_phase: 100, imbalance: 100 }

test "three phases take no longer than one" {
  one = run("x,A,10,30,x,,", roomy)
  three = run("x,A,10,30,x,,\ny,B,10,30,y,,\nz,C,10,30,z,,", roomy)
  expect three.stages() == [:on, :on, :on]
  expect three.elapsed < one.elapsed + 1s
}

test "surges that don't fit together take turns" {
  done = run("x,A,10,60,x,,\ny,A,10,60,y,,\nz,A,10,60,z,,", roomy)
  expect done.stages() == [:on, :on, :on]
  expect done.strain.peaks == Loads { a: 80 }
}

test "a revised estimate keeps the generator within its limit" {
  // As listed, y and z would start together, and then really draw 130 A with x.
  done = run("x,A,10,30,homes,60,\ny,A,10,30,homes,60,\nz,A,10,30,homes,60,", roomy)
  expect done.stages() == [:on, :on, :on]
  expect done.strain.peaks == Loads { a: 80 }
}

// The stages of a faulty building, and of one that only fits if the first isn't counted as 60 A.
fn after_fault(fault: Str) -> List<Stage> {
  run("x,A,10,60,x,,{fault}\ny,A,10,50,y,,", roomy).stages()
}

test "each fault ends in what's really known" {
  expect after_fault(each("lost_order", "lost_reply")) == [:on, :on]
  expect after_fault(each("mute", "dead")) == [:unreachable, :waiting]
  expect after_fault(each("no_meter", "flicker")) == [:unmetered, :waiting]
  expect after_fault("jammed") == [:given_up, :on]
}

test "an empty block is finished at once" { expect run("", roomy).stages().is_empty() }

type Tens = Int where 1 <= it <= 4

// A gentle building surges half as much as it's listed to, and so do all of its kind.
data Sample {
  phase: Phase,
  amps: Tens,
  extra: Tens,
  is_gentle: Bool,
  priority: Priority,
  fault: Fault?,
}

fn block_of(samples: [Sample]) -> Block {
  var listed = Block {}
  for id, sample in samples {
    Sample { phase, priority, fault, .. } = sample
    amps = 5 * sample.amps
    surge = 2 * amps + 10 * (sample.extra - 1)
    kind = "{sample.is_gentle}"
    listed.buildings.push(Building { name: "{id}", phase, amps, surge, kind, priority })
    listed.realities.push(Reality {
      phase,
      amps,
      surge: if sample.is_gentle { surge / 2 } else { surge },
      fault,
    })
  }

  listed
}

// How a building ends up, if it ever gets a turn.
table ending(fault: Fault?) -> Stage {
  none or some(:lost_order) or some(:lost_reply) => :on
  some(:mute) or some(:dead)                     => :unreachable
  some(:no_meter) or some(:flicker)              => :unmetered
  some(:jammed)                                  => :given_up
}

// Works out from the final stages whether a surge would fit, without the board's help.
fn has_room(done: Run, limits: Limits, phase: Phase, surge: Int) -> Bool {
  var counted = [0; 3], certain = [0; 3]
  counted[Int(phase)] = surge
  for id, each in done.outcome.board.circuits {
    line = Int(each.phase)
    amps = done.outcome.buildings[id].amps
    if each.stage is :on {
      counted[line] += amps
      certain[line] += amps
    }

    if each.stage is :unreachable | :unmetered { counted[line] += each.predicted }
  }

  own = Int(phase)
  counted[own] <= limits.per_phase
    and [1, 2].all(next => counted[own] - certain[(own + next) % 3] <= limits.imbalance)
}

test "any block that surges no more than listed is restored safely, as far as there's room" (
  samples: List<Sample>,
  per_phase: Tens,
  imbalance: Tens,
) {
  limits = Limits { per_phase: 40 * per_phase, imbalance: 20 * imbalance }
  done = run_block(block_of(samples), limits)
  expect done.strain.is_within(limits)
  for id, stage in done.stages() {
    if stage is :waiting {
      expect not has_room(done, limits, samples[id].phase, done.outcome.estimate(id))
    } else {
      expect stage == ending(samples[id].fault)
    }
  }
}

test "however wrong the list is, the run ends with the known loads within the limits" (
  samples: List<(Sample, Tens)>,
) {
  var listed = block_of(samples.map(((sample, _)) => sample))
  for id, (_, size) in samples {
    edit reality = listed.realities[id]
    (reality.amps, reality.surge) = (reality.amps * size, reality.surge * size)
  }

  limits = Limits { per_phase: 120, imbalance: 60 }
  expect limits.breach(run_block(listed, limits).outcome.board.forecast()) is none
}

// A sound street behind a link with no delays of its own, for `simulate` to disturb.
shared type Wire { street: Street, pace: Pace }

Wire is Switches {
  fn send(edit self, id: Size, order: Order, serial: Int) -> Switches.send {
    :ok(@street.deliver(id, order, serial, @pace.elapsed()) else panic("the switch is sound"))
  }

  fn read_meter(edit self, id: Size) -> Switches.read_meter {
    :ok(@street.read_meter(id, @pace.elapsed()) else panic("the meter is sound"))
  }
}

fn tight_block() -> Block {
  parse("u,A,20,40,u,,\nv,A,15,35,v,,\nw,B,20,40,w,,\nx,B,15,35,x,,\ny,C,20,40,y,,\nz,C,30,40,z,,")
}

test "whatever the link loses or delays, the generator is safe and the stages are true"
    with Switches = Wire { street: Street.new(tight_block().realities), pace: Pace.new(1) } {
  limits = Limits { per_phase: 56, imbalance: 40 }
  outcome = simulate(() => restore(tight_block().buildings, limits, Pace.new(1)))
  expect Switches.street.strain().is_within(limits)
  for id, each in outcome.board.circuits {
    position = Switches.send(id, :check, 1000)
    match each.stage {
      :on | :unmetered => expect position == :ok(:closed)
      :waiting | :given_up => expect position == :ok(:open)
      :unreachable => expect each.most() == outcome.buildings[id].surge
      :closing | :silent | :starting | :opening => panic("the run ended with work in progress")
    }
  }
}

// `simulate` passes even if switches ignore the serials, so this holds orders up for longer.
test "orders that arrive after the run can't close a switch that was found open"
    with Switches = Wire {
      street: Street.new(parse("x,A,10,30,x,,").realities),
      pace: Pace.new(1),
    } {
  for _ in 0..circuit.max_attempts {
    Switches.send.answer_next(:timed_out)
    Switches.send.answer_next(:ok(:open))
  }

  outcome = restore(parse("x,A,10,30,x,,").buildings, roomy, Pace.new(1))
  expect outcome.stage_of(0) == :given_up

  sent = Switches.send.calls.map(call => (call.args.order, call.args.serial))
  for (order, serial) in sent {
    if order is :check { _ = Switches.send(0, order, serial) }
  }

  for (order, serial) in sent {
    if order is :close { expect Switches.send(0, order, serial) == :ok(:open) }
  }
}

test "equal readings with lost ones between them don't settle a meter" {
  Switches.send.answer_next(:ok(:closed))
  for _ in 0..max_readings / 2 {
    Switches.read_meter.answer_next(:ok(switches.Reading { amps: 0, peak: 30 }))
    Switches.read_meter.answer_next(:timed_out)
  }

  outcome = restore(parse("x,A,10,30,x,,").buildings, roomy, Pace.new(1))
  expect outcome.stage_of(0) == :unmetered
}
