fn one_building(fault: block.Fault?) -> Street {
  Street.new([Reality { phase: :a, amps: 10, surge: 50, fault }])
}

test "a surge fades to the running load, and the meter remembers it" {
  var street = one_building(none)
  expect street.read_meter(0, 0s) == Reading { amps: 0, peak: 0 }
  expect street.deliver(0, :close, 1, 1s) == :closed
  expect street.read_meter(0, 1s) == Reading { amps: 50, peak: 50 }
  expect street.read_meter(0, 3s) == Reading { amps: 30, peak: 50 }
  expect street.read_meter(0, 1h) == Reading { amps: 10, peak: 50 }
}

test "an order that arrives after a later check is ignored" {
  var street = one_building(none)
  expect street.deliver(0, :check, 2, 1s) == :open
  expect street.deliver(0, :close, 1, 2s) == :open
}

// The answers to a close and a check, and the peak that was really drawn.
fn tried(fault: block.Fault) -> (Position?, Position?, Int) {
  var street = one_building(fault)
  (street.deliver(0, :close, 1, 0s), street.deliver(0, :check, 2, 1s), street.strain().peaks.a)
}

test "each fault of a switch" {
  expect tried(:lost_order) == (none, :open, 0)
  expect tried(:lost_reply) == (none, :closed, 50)
  expect tried(:mute) == (none, none, 50)
  expect tried(:dead) == (none, none, 0)
  expect tried(:jammed) == (:open, :open, 0)
}

test "the strain counts surges that overlap" {
  phases: [Phase] = [:a, :b, :c, :a]
  var street = Street.new(phases.map(phase => Reality { phase, amps: 10, surge: 50 }))
  for id in 0..3 { _ = street.deliver(id, :close, 1, 0s) }
  expect street.strain() == Strain { peaks: Loads { a: 50, b: 50, c: 50 }, widest_gap: 0 }

  _ = street.deliver(3, :close, 1, 2s)
  expect street.strain() == Strain { peaks: Loads { a: 80, b: 50, c: 50 }, widest_gap: 50 }
  expect street.strain().is_within(Limits { per_phase: 80, imbalance: 50 })
  expect not street.strain().is_within(Limits { per_phase: 79, imbalance: 50 })
  expect not street.strain().is_within(Limits { per_phase: 80, imbalance: 49 })
}

test "an opened switch draws nothing, and surges afresh when it's closed again" {
  var street = one_building(none)
  _ = street.deliver(0, :close, 1, 0s)
  expect street.deliver(0, :open, 2, 1s) == :open
  expect street.read_meter(0, 1s) == Reading { amps: 0, peak: 0 }

  _ = street.deliver(0, :close, 3, 2s)
  expect street.read_meter(0, 2s) == Reading { amps: 50, peak: 50 }
  expect street.strain().peaks == Loads { a: 50 }
}
