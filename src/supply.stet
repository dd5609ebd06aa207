// The generator's limits, and whether a predicted load keeps within them.
import ./block { Amps, Phase, PositiveAmps }

pub data Limits {
  per_phase: PositiveAmps,  // The most that any one phase may carry.
  imbalance: Amps,          // The most that any phase may be ahead of another.
}

// A current on each phase.
pub data Loads { a: Int = 0, b: Int = 0, c: Int = 0 }

pub fn Loads.on(self, phase: Phase) -> Int {
  match phase {
    :a => @a
    :b => @b
    :c => @c
  }
}

pub fn Loads.plus(self, phase: Phase, amps: Int) -> Loads {
  match phase {
    :a => Loads { ..self, a: @a + amps }
    :b => Loads { ..self, b: @b + amps }
    :c => Loads { ..self, c: @c + amps }
  }
}

pub fn Loads.highest(self) -> Int { max(@a, max(@b, @c)) }

pub fn Loads.lowest(self) -> Int { min(@a, min(@b, @c)) }

// Surges fade and switches go silent, so each phase's load is only known to lie in a range.
pub data Forecast { least: Loads = Loads {}, most: Loads = Loads {} }

// A building that's told to start may draw its whole surge, or nothing at all.
pub fn Forecast.with_start(self, phase: Phase, surge: Int) -> Forecast {
  claim result.least == @least
  claim every each: Phase {
    result.most.on(each) == @most.on(each) + if each == phase { surge } else { 0 }
  }

  Forecast { least: @least, most: @most.plus(phase, surge) }
}

pub fn Forecast.with_settled(self, phase: Phase, amps: Int) -> Forecast {
  Forecast { least: @least.plus(phase, amps), most: @most.plus(phase, amps) }
}

pub type Breach =
  | overload(phase: Phase, load: Int)
  | imbalance(ahead: Phase, behind: Phase, gap: Int)

pub spec fn allows(limits: Limits, forecast: Forecast) -> Bool {
  every phase: Phase {
    forecast.most.on(phase) <= limits.per_phase and every other: Phase {
      other == phase or forecast.most.on(phase) - forecast.least.on(other) <= limits.imbalance
    }
  }
}

// Its figures are the forecast's, and are above the limit.
spec fn Breach.is_real(self, limits: Limits, forecast: Forecast) -> Bool {
  match self {
    :overload(phase, load) => load == forecast.most.on(phase) and load > limits.per_phase
    :imbalance(ahead, behind, gap) => ahead != behind
      and gap == forecast.most.on(ahead) - forecast.least.on(behind)
      and gap > limits.imbalance
  }
}

// Returns a way in which the forecast could break the limits, or none if it can't.
pub fn Limits.breach(self, forecast: Forecast) -> Breach? {
  claim (result is none) == allows(self, forecast)
  claim if result is some(breach) { breach.is_real(self, forecast) }

  for phase in Phase.all {
    load = forecast.most.on(phase)
    if load > @per_phase { return :overload(phase, load) }
  }

  var widest: Breach? = none, widest_gap = Int(@imbalance)
  for ahead in Phase.all {
    for behind in Phase.all {
      gap = forecast.most.on(ahead) - forecast.least.on(behind)
      if ahead != behind and gap > widest_gap {
        (widest, widest_gap) = (:imbalance(ahead, behind, gap), gap)
      }
    }
  }

  widest
}

// The largest surge that fits on each phase.
pub fn Limits.room(self, forecast: Forecast) -> Loads {
  claim every phase: Phase {
    every surge: PositiveAmps {
      (surge <= result.on(phase)) == allows(self, forecast.with_start(phase, surge))
    }
  }

  if @breach(forecast) is not none { return Loads {} }
  Forecast { least, most } = forecast
  Loads {
    a: min(@per_phase, min(least.b, least.c) + @imbalance) - most.a,
    b: min(@per_phase, min(least.a, least.c) + @imbalance) - most.b,
    c: min(@per_phase, min(least.a, least.b) + @imbalance) - most.c,
  }
}

// No phase ever has more room than this. At best, it starts from a whole imbalance behind the
// others and peaks a whole one ahead.
pub fn Limits.most_room(self) -> Int { 2 * @imbalance }

pub proof fn no_room_is_above_the_most(limits: Limits, forecast: Forecast, phase: Phase) {
  require every each: Phase { forecast.least.on(each) <= forecast.most.on(each) }
  claim limits.room(forecast).on(phase) <= limits.most_room()
}

// Whether this phase could be over its limit, or too far ahead of another.
pub fn Limits.is_too_heavy(self, forecast: Forecast, phase: Phase) -> Bool {
  load = forecast.most.on(phase)
  load > @per_phase
    or Phase.all.any(other => other != phase and load - forecast.least.on(other) > @imbalance)
}

// Wherever the real loads fall in a forecast that passed, they can't hurt the generator.
pub proof fn no_real_load_hurts(limits: Limits, forecast: Forecast, real: Loads) {
  require limits.breach(forecast) is none
  require forecast.least.a <= real.a <= forecast.most.a
  require forecast.least.b <= real.b <= forecast.most.b
  require forecast.least.c <= real.c <= forecast.most.c
  claim max(real.a, max(real.b, real.c)) <= limits.per_phase
  claim max(real.a, max(real.b, real.c)) - min(real.a, min(real.b, real.c)) <= limits.imbalance
}
