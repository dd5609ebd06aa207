// The switchboard, which has a circuit for each building and decides whether a switch may close.
// A building's id is its position in the list.
import ./block { Amps, Building, Phase }
import ./circuit { Circuit, News }
import ./supply { Forecast, Limits, Loads }

pub type Board { pub readonly limits: Limits, pub readonly circuits: List<Circuit> }
  // No switch is cleared to close more than three times, and none is given up on sooner.
  claim every each in @circuits {
    each.attempts <= 3
      and (each.stage is not :waiting or each.attempts < 3)
      and (each.stage is not :given_up or each.attempts == 3)
  }

pub fn Board.new(buildings: [Building], limits: Limits) -> Board {
  claim result.limits == limits and result.circuits.size == buildings.size
  claim every id in 0..buildings.size {
    result.circuits[id].stage is :waiting and result.circuits[id].phase == buildings[id].phase
  }

  Board { limits, circuits: buildings.map(building => Circuit { phase: building.phase }) }
}

pub spec fn most_on(circuits: [Circuit], phase: Phase) -> Int {
  circuits.sum(each => if each.phase == phase { each.most() } else { 0 })
}

pub spec fn least_on(circuits: [Circuit], phase: Phase) -> Int {
  circuits.sum(each => if each.phase == phase { each.least() } else { 0 })
}

// The phase can't be over its limit, or too far ahead of another.
pub spec fn is_within(circuits: [Circuit], limits: Limits, phase: Phase) -> Bool {
  most_on(circuits, phase) <= limits.per_phase and every other: Phase {
    other == phase or most_on(circuits, phase) - least_on(circuits, other) <= limits.imbalance
  }
}

pub spec fn are_within(circuits: [Circuit], limits: Limits) -> Bool {
  every phase: Phase { is_within(circuits, limits, phase) }
}

// Whether there's room on a phase for one more surge.
pub spec fn Board.has_room(self, phase: Phase, surge: Int) -> Bool {
  every each: Phase {
    most = most_on(@circuits, each) + if each == phase { surge } else { 0 }
    most <= @limits.per_phase and every other: Phase {
      other == each or most - least_on(@circuits, other) <= @limits.imbalance
    }
  }
}

pub spec fn Board.adds_up_to(self, forecast: Forecast) -> Bool {
  every phase: Phase {
    forecast.most.on(phase) == most_on(@circuits, phase)
      and forecast.least.on(phase) == least_on(@circuits, phase)
  }
}

pub fn Board.forecast(self) -> Forecast {
  claim @adds_up_to(result)

  var forecast = Forecast {}
  for each in @circuits {
    forecast = Forecast {
      least: forecast.least.plus(each.phase, each.least()),
      most: forecast.most.plus(each.phase, each.most()),
    }
  }

  forecast
}

pub spec fn Board.has_just_this_room(self, room: Loads) -> Bool {
  every phase: Phase {
    every surge: Int {
      surge <= 0 or (surge <= room.on(phase)) == @has_room(phase, surge)
    }
  }
}

// The largest surge that fits on each phase.
pub fn Board.room(self) -> Loads {
  claim @has_just_this_room(result)

  @limits.room(@forecast())
}

// Sets aside room for the building's surge, and lets its switch close, if that fits.
pub fn Board.try_close(edit self, id: Size, surge: Amps) -> Bool {
  require id < @circuits.size and @circuits[id].stage is :waiting

  // With this building's whole surge counted, the board is within its limits.
  claim if result { are_within(@circuits, @limits) }
  claim if result {
    @circuits[id].stage is :closing
      and @circuits[id].most() == surge
      and @circuits[id].predicted == surge
  }

  // It's refused only if it doesn't fit, and nothing else changes.
  claim result == (old self).has_room(old @circuits[id].phase, surge)
  claim if not result { @circuits == old @circuits }
  claim @circuits.size == old @circuits.size and @limits == old @limits
  claim @circuits[id].phase == old @circuits[id].phase
  claim if result { @circuits[id].attempts == old @circuits[id].attempts + 1 }
  claim every other in 0..@circuits.size {
    other == id or @circuits[other] == (old @circuits)[other]
  }

  // A start makes room for nobody until it has settled.
  claim every phase: Phase {
    most_on(@circuits, phase) >= most_on(old @circuits, phase)
      and least_on(@circuits, phase) == least_on(old @circuits, phase)
  }

  if @limits.breach(@forecast().with_start(@circuits[id].phase, surge)) is not none { return false }
  @circuits[id] = @circuits[id].told_to_close(surge)
  true
}

pub fn Board.hear(edit self, id: Size, news: News) {
  require id < @circuits.size

  // News never closes a switch, and changes only the circuit that it's about.
  claim @circuits[id] == (old @circuits[id]).after(news) and @circuits[id].stage is not :closing
  claim @circuits.size == old @circuits.size and @limits == old @limits
  claim every other in 0..@circuits.size {
    other == id or @circuits[other] == (old @circuits)[other]
  }

  // Only a reading above what was set aside can take the board outside its limits.
  claim if are_within(old @circuits, @limits)
      and @circuits[id].most() <= (old @circuits[id]).most() {
    are_within(@circuits, @limits)
  }

  @circuits[id] = @circuits[id].after(news)
}

// Has a building opened again if it turned out to draw more than predicted, and that doesn't fit.
pub fn Board.shed_if_overdrawn(edit self, id: Size) {
  require id < @circuits.size and @circuits[id].stage is :on | :unmetered

  // A building that keeps to its prediction never loses its power, and nor does anyone else.
  claim if (old @circuits[id]).most() <= old @circuits[id].predicted { @circuits == old @circuits }

  // Nobody loses power where that can't help: less load only relieves the phase that it's on.
  claim if is_within(old @circuits, @limits, old @circuits[id].phase) { @circuits == old @circuits }

  // One that draws more than predicted is opened whenever its phase is outside the limits.
  claim if (old @circuits[id]).most() > old @circuits[id].predicted {
    @circuits[id].stage is :opening or is_within(@circuits, @limits, @circuits[id].phase)
  }

  claim @circuits.size == old @circuits.size and @limits == old @limits
  claim every other in 0..@circuits.size {
    other == id or @circuits[other] == (old @circuits)[other]
  }

  claim @circuits[id] == old @circuits[id]
    or @circuits[id] == Circuit { ..old @circuits[id], stage: :opening }
  claim @circuits[id].stage is not :closing

  started = @circuits[id]
  if started.most() > started.predicted and @limits.is_too_heavy(@forecast(), started.phase) {
    @circuits[id].stage = :opening
  }
}

pub fn Board.is_busy(self) -> Bool {
  claim result == any each in @circuits { each.stage is :closing | :silent | :starting | :opening }

  @circuits.any(each => each.stage.is_busy)
}
