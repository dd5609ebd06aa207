import sim
import ./block { Block, Fault, Reality }
import ./samples { Sample, Share, Tens, block_of, enlarged, limits_of, surging_to, twisted_block }
import ./supply { Loads }
import ./trial { Trial, has_room, stages }
import ./wire { Fate, Fates, Wire }

fn parse(rows: Str) -> Block {
  block.parse("name,phase,amps,surge,kind,real_surge,fault\n{rows}")
}

const roomy = Limits { per_phase: 100, imbalance: 100 }

fn one_building() -> Block { parse("x,A,10,30,x,,") }

test "three phases take no longer than one" {
  began = Clock.monotonic()
  _ = Trial { listed: one_building(), limits: roomy }.restore_by_radio()
  between = Clock.monotonic()
  listed = parse("x,A,10,30,x,,\ny,B,10,30,y,,\nz,C,10,30,z,,")
  (outcome, _) = Trial { listed, limits: roomy }.restore_by_radio()
  expect stages(outcome) == [:on, :on, :on]
  expect Clock.monotonic() - between < between - began + 1s
}

test "surges that don't fit together take turns" {
  listed = parse("x,A,10,60,x,,\ny,A,10,60,y,,\nz,A,10,60,z,,")
  (outcome, strain) = Trial { listed, limits: roomy }.restore_by_radio()
  expect stages(outcome) == [:on, :on, :on]
  expect strain.peaks == Loads { a: 80 }
}

test "a revised estimate keeps the generator within its limit" {
  // As listed, y and z would start together, and then really draw 130 A with x.
  listed = parse("x,A,10,30,homes,60,\ny,A,10,30,homes,60,\nz,A,10,30,homes,60,")
  (outcome, strain) = Trial { listed, limits: roomy }.restore_by_radio()
  expect stages(outcome) == [:on, :on, :on]
  expect strain.peaks == Loads { a: 80 }
}

test "a wrong guess is made only once, even if the first switch's answer is lost" {
  limits = Limits { per_phase: 80, imbalance: 80 }
  listed = parse("x,A,10,35,homes,60,lost_reply\ny,A,10,35,homes,60,")
  (outcome, strain) = Trial { listed, limits }.restore_by_radio()
  expect stages(outcome) == [:on, :on]
  expect strain.peaks == Loads { a: 70 }
}

test "an invisible direction mark doesn't make a building a kind of its own" {
  limits = Limits { per_phase: 80, imbalance: 80 }
  listed = parse("x,A,10,35,منازل,60,\ny,A,10,35,منازل\u{200f},60,")
  (_, strain) = Trial { listed, limits }.restore_by_radio()
  expect strain.peaks == Loads { a: 70 }
}

// The stages of a faulty building, and of one that only fits if the first isn't counted as 60 A.
fn after_fault(fault: Str) -> List<Stage> {
  listed = parse("x,A,10,60,x,,{fault}\ny,A,10,50,y,,")
  (outcome, _) = Trial { listed, limits: roomy }.restore_by_radio()
  stages(outcome)
}

test "each fault ends in what's really known" {
  expect after_fault(each("lost_order", "lost_reply")) == [:on, :on]
  expect after_fault(each("mute", "dead")) == [:unreachable, :waiting]
  expect after_fault(each("no_meter", "flicker")) == [:unmetered, :waiting]
  expect after_fault("jammed") == [:given_up, :on]
}

test "an empty block is finished at once" {
  (outcome, _) = Trial { listed: parse(""), limits: roomy }.restore_by_radio()
  expect stages(outcome).is_empty()
}

// How a building ends up, if it ever gets a turn.
table ending(fault: Fault?) -> Stage {
  none or some(:lost_order) or some(:lost_reply) => :on
  some(:mute) or some(:dead)                     => :unreachable
  some(:no_meter) or some(:flicker)              => :unmetered
  some(:jammed)                                  => :given_up
}

test "any block that surges no more than listed is restored safely, as far as there's room" (
  samples: List<Sample>,
  per_phase: Tens,
  imbalance: Tens,
) {
  limits = limits_of(per_phase, imbalance)
  (outcome, strain) = Trial { listed: block_of(samples), limits }.restore_by_radio()
  expect strain.is_within(limits)
  for id, stage in stages(outcome) {
    if stage is :waiting {
      expect not has_room(outcome, limits, samples[id].phase, outcome.estimate(id))
    } else {
      expect stage == ending(samples[id].fault)
      if stage is :on {
        expect outcome.board.circuits[id].steady == 5 * samples[id].amps
      }
    }
  }
}

test "a block that surges no more than listed is safe, whatever its buildings settle at" (
  samples: List<(Sample, Share)>,
  per_phase: Tens,
  imbalance: Tens,
) {
  listed = twisted_block(samples, (_, reality, share) => surging_to(reality, reality.surge, share))
  limits = limits_of(per_phase, imbalance)
  (outcome, strain) = Trial { listed, limits }.restore_by_radio()
  expect strain.is_within(limits)
  for id, reality in listed.realities { expect outcome.estimate(id) >= reality.surge }
}

test "a block that keeps within its listed surges is safe, however each kind's starts differ" (
  samples: List<(Sample, (Share, Share))>,
  per_phase: Tens,
  imbalance: Tens,
) {
  listed = twisted_block(samples, (building, reality, (of_listed, of_peak)) => {
    surging_to(reality, building.surge * of_listed / 100, of_peak)
  })

  limits = limits_of(per_phase, imbalance)
  (outcome, strain) = Trial { listed, limits }.restore_by_radio()
  expect strain.is_within(limits)
  for id, building in listed.buildings { expect outcome.estimate(id) >= building.surge }
}

type GrowthInTenths = Int where 10 <= it <= 20

// Nothing can foresee the first start, so the limits have room for any one building.
test "a kind that has outgrown the list by up to double is safe, whatever it settles at" (
  samples: List<(Sample, Share)>,
  growth: GrowthInTenths,
  per_phase: Tens,
) {
  of_one_kind = samples.map(((sample, share)) => (Sample { ..sample, is_gentle: false }, share))
  listed = twisted_block(of_one_kind, (building, reality, share) => {
    Reality { ..surging_to(reality, building.surge * growth / 10, share), fault: none }
  })

  limits = Limits { per_phase: 100 + 40 * per_phase, imbalance: 140 }
  (_, strain) = Trial { listed, limits }.restore_by_radio()
  expect strain.is_within(limits)
}

test "however wrong the list is, the run ends with the known loads within the limits" (
  samples: List<(Sample, Tens)>,
) {
  listed = twisted_block(samples, (_, reality, size) => enlarged(reality, size))
  limits = Limits { per_phase: 120, imbalance: 60 }
  (outcome, _) = Trial { listed, limits }.restore_by_radio()
  expect limits.breach(outcome.board.forecast()) is none
}

type OddDraw = Int where 0 <= it <= 300

test "one odd building at most doubles the others' estimates, however often it starts" (
  odd: (Sample, OddDraw, Share),
  others: List<Sample>,
) {
  (sample, surge, share) = odd
  var listed = block_of([sample] + others)
  listed.realities[0] = surging_to(listed.realities[0], surge, share)

  limits = Limits { per_phase: 240, imbalance: 80 }
  (outcome, _) = Trial { listed, limits }.restore_by_radio()
  for id in 1..listed.buildings.size {
    expect outcome.estimate(id) <= 2 * listed.buildings[id].surge
  }
}

test "a stranded order times out, and is followed by a check and a new one"
    with Switches = Wire(one_building(), [[Fate.stranded]]) {
  _ = Trial { listed: one_building(), limits: roomy }.restore()
  expect Switches.send.calls.map(call => (call.args.order, call.result))
    == [(:close, :timed_out), (:check, :ok(:open)), (:close, :ok(:closed))]
}

fn tight_block() -> Block {
  parse("u,A,20,40,u,,\nv,A,15,35,v,,\nw,B,20,40,w,,\nx,B,15,35,x,,\ny,C,20,40,y,,\nz,C,30,40,z,,")
}

test "whatever the link loses or delays, the generator is safe and the stages are true"
    with Switches = Wire(tight_block()) {
  limits = Limits { per_phase: 56, imbalance: 40 }
  stop_at = each(1h, 1s, 7s)
  outcome = simulate(() => Trial { listed: tight_block(), limits, stop_at }.restore())
  Switches.expect_beliefs_true(outcome, tight_block())
  expect Switches.street.strain().is_within(limits)
  for id, each in outcome.board.circuits {
    if each.stage is :unreachable { expect each.most() == outcome.buildings[id].surge }
  }
}

test "whatever the link loses or delays, the named building starts first and alone"
    with Switches = Wire(tight_block()) {
  limits = Limits { per_phase: 56, imbalance: 40 }
  outcome = simulate(() => Trial { listed: tight_block(), limits, named: 3, stop_at: 1h }.restore())
  Switches.expect_beliefs_true(outcome, tight_block())
  expect Switches.street.strain().is_within(limits)

  // Its orders and readings are all sent before anyone else's.
  (orders, readings) = (Switches.send.calls, Switches.read_meter.calls)
  expect orders[0].args.id == 3 and orders.map(call => call.args.id != 3).is_sorted()
  expect readings.map(call => call.args.id != 3).is_sorted()

  // They arrive first too, except that a call which timed out may still be on its way.
  unanswered = orders.count(call => call.args.id == 3 and call.result is not some(:ok(_)))
    + readings.count(call => call.args.id == 3 and call.result is not some(:ok(_)))
  others_from = Switches.calls.find_where(call => call.id != 3) else Switches.calls.size
  expect Switches.calls[others_from..].count(call => call.id == 3) <= unanswered
}

// The garage can never fit. The cafe is opened again too, and fits once Saab has settled.
fn misleading_block() -> Block {
  block.parse("""
    name,phase,amps,surge,kind,real_amps,real_surge
    garage,A,10,30,garage,70,80
    saab,B,5,35,saab,,
    cafe,B,5,10,cafe,25,27
    kiosk,A,10,25,kiosk,,
    """)
}

const narrow = Limits { per_phase: 50, imbalance: 50 }

test "buildings that are opened again come back only if they fit"
    with Switches = Wire(misleading_block()) {
  outcome = Trial { listed: misleading_block(), limits: narrow }.restore()
  expect outcome.board.circuits.map(each => (each.stage, each.attempts))
    == [(:waiting, 1), (:on, 1), (:on, 2), (:on, 1)]
}

test "whatever the link loses or delays, the stages are true of buildings that were opened again"
    with Switches = Wire(misleading_block()) {
  stop_at = each(1h, 1s, 5s)
  outcome = simulate(() => Trial { listed: misleading_block(), limits: narrow, stop_at }.restore())
  Switches.expect_beliefs_true(outcome, misleading_block())

  // The garage is only known to keep its power if its meter never gave it away.
  garage = outcome.board.circuits[0]
  expect garage.stage is not :on | :unmetered or garage.peak == 0
}

type Seconds = Int where 0 <= it <= 40

data Mishaps { orders: Fates, readings: Fates, times_listed: Tens }

test "over any link, with any list and a stop at any time, the rules hold" (
  samples: List<(Sample, Mishaps)>,
  is_list_true: Bool,
  stop_after: Seconds?,
  pick: u8?,
) {
  listed = twisted_block(samples, (_, reality, mishaps) => {
    if is_list_true { reality } else { enlarged(reality, mishaps.times_listed) }
  })

  order_fates = samples.map(((_, mishaps)) => mishaps.orders)
  reading_fates = samples.map(((_, mishaps)) => mishaps.readings)
  limits = Limits { per_phase: 120, imbalance: 60 }
  stop_at = if stop_after is some(seconds) { 1s * seconds } else { 24h }
  with Switches = Wire(listed, order_fates, reading_fates) {
    named = if pick is some(n) and samples.size > 0 { Size.of(Int(n) % samples.size) } else { none }
    outcome = Trial { listed, limits, named, stop_at }.restore()
    Switches.expect_beliefs_true(outcome, listed)
    if named is some(id) { Switches.expect_attempts_alone(id) }
    if is_list_true { expect Switches.street.strain().is_within(limits) }
    for id, peak in Switches.peaks_shown { expect outcome.estimate(id) >= peak }
    for id in 0..samples.size {
      expect outcome.highest_peak(id) == (Switches.peaks_shown.get(id) else 0)
    }

    for id, each in outcome.board.circuits {
      if each.stage is :waiting and not outcome.was_stopped {
        expect not has_room(outcome, limits, each.phase, outcome.estimate(id))
      }
    }
  }
}

test "a second outage is safe, however wrong the list's surges, once each has been logged" (
  samples: List<(Sample, Tens)>,
) {
  listed = twisted_block(samples, (_, reality, size) => enlarged(reality, size))
  var rows = "name,peak,turn\n"
  for id, (_, size) in samples { rows += "{id},{listed.realities[id].surge},{size}\n" }

  limits = Limits { per_phase: 200, imbalance: 100 }
  with Switches = Wire(listed) {
    outcome = Trial { listed, limits, logged: logbook.parse(rows) }.restore()
    expect Switches.street.strain().is_within(limits)
    for id, each in outcome.board.circuits {
      expect each.attempts == 0 or each.predicted >= listed.realities[id].surge
    }
  }
}

test "no order to close is sent after a stop, even to try a switch again" (
  samples: List<(Sample, Fates)>,
  stop_after: Seconds,
) {
  sim.set_max_delay(0ms)  // Otherwise an order that's decided just before the stop goes just after.
  listed = block_of(samples.map(((sample, _)) => sample))
  order_fates = samples.map(((_, fates)) => fates)
  stop_at = 1s * stop_after + 1ms
  with Switches = Wire(listed, order_fates) {
    _ = Trial { listed, limits: Limits { per_phase: 120, imbalance: 60 }, stop_at }.restore()
    expect Switches.last_close_at < stop_at
  }
}

test "orders that arrive after the run can't close a switch that was found open"
    with Switches = Wire(one_building()) {
  for _ in 0..circuit.max_attempts {
    Switches.send.answer_next(:timed_out)
    Switches.send.answer_next(:ok(:open))
  }

  outcome = Trial { listed: one_building(), limits: roomy }.restore()
  expect outcome.stage_of(0) == :given_up

  sent = Switches.send.calls.map(call => (call.args.order, call.args.serial))
  for (order, serial) in sent {
    if order is :check { _ = Switches.send(0, order, serial) }
  }

  for (order, serial) in sent {
    if order is :close { expect Switches.send(0, order, serial) == :ok(:open) }
  }
}

test "equal readings with lost ones between them don't settle a meter" {
  Switches.send.answer_next(:ok(:closed))
  for _ in 0..max_readings / 2 {
    Switches.read_meter.answer_next(:ok(switches.Reading { amps: 0, peak: 30 }))
    Switches.read_meter.answer_next(:timed_out)
  }

  outcome = Trial { listed: one_building(), limits: roomy }.restore()
  expect outcome.stage_of(0) == :unmetered
}
