// Drawn blocks and limits, for tests with generated inputs.
import ./block { Amps, Block, Building, Fault, Phase, Priority, Reality }
import ./supply { Limits }

pub type Tens = Int where 1 <= it <= 4
pub type Share = Int where 0 <= it <= 100

// A gentle building surges half as much as it's listed to, and so do all of its kind.
pub data Sample {
  phase: Phase,
  amps: Tens,
  extra: Tens,
  is_gentle: Bool,
  priority: Priority,
  fault: Fault?,
}

// The list is true of these buildings, apart from the gentle ones' surges.
pub fn block_of(samples: [Sample]) -> Block {
  var listed = Block {}
  for id, sample in samples {
    Sample { phase, priority, fault, .. } = sample
    amps = 5 * sample.amps
    surge = 2 * amps + 10 * (sample.extra - 1)
    kind = "{sample.is_gentle}"
    listed.buildings.push(Building { name: "{id}", phase, amps, surge, kind, priority })
    listed.realities.push(Reality {
      phase,
      amps,
      surge: if sample.is_gentle { surge / 2 } else { surge },
      fault,
    })
  }

  listed
}

// Each sample comes with a twist, from which `really` makes the way that the building behaves.
pub fn twisted_block<T: Copy>(
  samples: [(Sample, T)],
  really: fn(Building, Reality, T) -> Reality,
) -> Block {
  var listed = block_of(samples.map(((sample, _)) => sample))
  for id, (_, twist) in samples {
    listed.realities[id] = really(listed.buildings[id], listed.realities[id], twist)
  }

  listed
}

// It surges to this, and settles at a share of it.
pub fn surging_to(reality: Reality, surge: Amps, settles_at: Share) -> Reality {
  Reality { ..reality, surge, amps: surge * settles_at / 100 }
}

pub fn enlarged(reality: Reality, times: Tens) -> Reality {
  Reality { ..reality, amps: reality.amps * times, surge: reality.surge * times }
}

pub fn limits_of(per_phase: Tens, imbalance: Tens) -> Limits {
  Limits { per_phase: 40 * per_phase, imbalance: 20 * imbalance }
}
