// Chooses the next group of buildings after each piece of news. It only proposes: the board
// decides. This file has the state of the run, and hears the news.
import ./block { Amps, Building, Phase }
import ./board { Board }
import ./circuit { Circuit, News, Stage }
import ./lineup { Candidate, Lineup, are_in_order }
import ./logbook { Logbook }
import ./outlook { Outlook }
import ./supply { Breach, Forecast, Limits, Loads }
import ./surges { Surges }

part estimates, order, prospects

pub type Event =
  | closing(group: List<Start>)
  | changed(name: Text, circuit: Circuit)
  | revised(kind: Text, percent: surges.Percent)
  | stopping

pub data Start { name: Text, phase: Phase, surge: Amps }

pub type Dispatcher {
  pub readonly buildings: List<Building>,
  pub readonly board: Board,
  named: Size?,       // The building that goes first and alone, if there is one.
  queue: List<Size>,  // Every building's id, in the order that they should start.
  surges: Surges,     // What this run's meters have shown.
  floors: List<Int>,  // The least that each estimate may be, going by the logbook.
  pub readonly was_stopped: Bool = false,

  // The run needs only the queue and the floors that were made from the logbook. This is kept so
  // that claims can speak of the logged peaks, and a build leaves it out.
  logged: ProofOnly<Logbook>,
}
  claim @board.circuits.size == @buildings.size
  claim every id in 0..@buildings.size { @board.circuits[id].phase == @buildings[id].phase }
  // A switch that has been told to close has had at least its listed surge set aside.
  claim every id, circuit in @board.circuits {
    circuit.stage is :waiting or circuit.predicted >= @buildings[id].surge
  }
  claim @surges.is_backed_by(@buildings)
  claim surges.are_floors(@floors, @buildings, @logged)
  claim every id in @queue { id < @buildings.size }
  claim every id in 0..@buildings.size { @queue.has(id) }
  claim if @named is some(id) { id < @buildings.size }
  // While the named building is under way, no other is. So no other switch is being told to close.
  claim if @named is some(id) and @board.circuits[id].stage.is_busy {
    every other, circuit in @board.circuits { other == id or not circuit.stage.is_busy }
  }
  claim every pub method {
    @buildings == old @buildings
      and @named == old @named
      and @floors == old @floors
      and identical(@logged, old @logged)
      and @board.limits == old @board.limits
      and (@was_stopped or not old @was_stopped)
  }
  // A switch comes to be closing only with room for its latest estimate.
  claim every pub method {
    every id, circuit in @board.circuits {
      circuit.stage is not :closing or circuit == (old @board.circuits)[id] or @is_cleared(id)
    }
  }
  // A load that other phases may be leaning on is never taken away.
  claim every pub method {
    every id, circuit in old @board.circuits {
      circuit.stage is not :on or @board.circuits[id] == circuit
    }
  }
  claim every pub method { @surges.remembers(old @surges) }
  // No estimate ever falls.
  claim every pub method {
    every building in @buildings {
      @surges.estimate(building) >= (old @surges).estimate(building)
    }
  }
  claim every pub method {
    if (old self).overlooks_nobody() { @overlooks_nobody() }
  }

// The building is waiting, though there's room for it.
pub spec fn Dispatcher.could_start(self, id: Size) -> Bool {
  @board.circuits[id].stage is :waiting and @board.has_room(@buildings[id].phase, @estimate(id))
}

// Unless it was stopped, the run doesn't finish while there's room for anyone who's waiting.
pub spec fn Dispatcher.overlooks_nobody(self) -> Bool {
  @was_stopped or not @is_finished() or every id in 0..@buildings.size { not @could_start(id) }
}

// The board has set aside this building's current estimate, and is within its limits. Nothing
// that's under way could be about to show that estimate wrong, by a first start or an unexpected
// surge.
spec fn Dispatcher.is_cleared(self, id: Size) -> Bool {
  circuit = @board.circuits[id]
  not @was_stopped
    and circuit.stage is :closing
    and circuit.most() == @estimate(id)
    and board.are_within(@board.circuits, @board.limits)
    and not @has_unexpected_surge()
    and not @repeats_a_guess(id)
}

// No meter has shown how this building's kind starts, and another of that kind is under way.
spec fn Dispatcher.repeats_a_guess(self, id: Size) -> Bool {
  kind = @buildings[id].kind
  not @surges.has_measured(kind) and any other in 0..@buildings.size {
    other != id and @buildings[other].kind == kind and @board.circuits[other].stage.is_busy
  }
}

spec fn Dispatcher.has_unexpected_surge(self) -> Bool {
  any circuit in @board.circuits {
    circuit.stage is :starting and circuit.peak > circuit.predicted
  }
}

// A circuit is as it was `before`, unless it was waiting and has been cleared to close.
spec fn Dispatcher.is_same_or_cleared(self, before: Dispatcher, id: Size) -> Bool {
  @board.circuits[id] == before.board.circuits[id]
    or (before.board.circuits[id].stage is :waiting and @is_cleared(id))
}

// Nothing has changed since `before`, except that some buildings have been cleared to close.
spec fn Dispatcher.has_only_cleared(self, before: Dispatcher) -> Bool {
  identical(self, Dispatcher { ..before, board: @board })
    and @board.limits == before.board.limits
    and every id in 0..@buildings.size { @is_same_or_cleared(before, id) }
}

// Within a priority, whoever has been dark longest goes first. After that the largest surges do,
// while there's still room for them. The named building has its usual place, for when it isn't
// awaited.
pub fn Dispatcher.new(
  buildings: [Building],
  limits: Limits,
  logged: Logbook = Logbook.new(),
  named: Size? = none,
) -> Dispatcher {
  require if named is some(id) { id < buildings.size }
  claim result.buildings == buildings and result.board.limits == limits and not result.was_stopped
  claim identical(result.logged, logged) and result.named == named
  claim every circuit in result.board.circuits { circuit.stage is :waiting }

  turns = buildings.map(building => logged.turn(building.name))
  var queue = List.filled_by(buildings.size, id => Size(id))
  queue.sort_with((id, other) => {
    if buildings[id].priority != buildings[other].priority {
      Int(buildings[id].priority) < Int(buildings[other].priority)
    } else if turns[id] != turns[other] {
      turns[id].is_above(turns[other])
    } else {
      buildings[id].surge > buildings[other].surge
    }
  })

  Dispatcher {
    buildings,
    board: Board.new(buildings, limits),
    named,
    queue,
    surges: Surges.new(),
    floors: surges.floors(buildings, logged),
    logged: proof_only(logged),
  }
}

pub fn Dispatcher.begin(edit self) -> List<Event> {
  claim @has_only_cleared(old self) and @overlooks_nobody()

  @close_next_group()
}

pub fn Dispatcher.hear(edit self, id: Size, news: News) -> List<Event> {
  require id < @buildings.size
  claim @was_stopped == old @was_stopped and @overlooks_nobody()

  // News of one building changes no other, except to clear it to close.
  claim every other in 0..@buildings.size { other == id or @is_same_or_cleared(old self, other) }

  // The board hears the news as it came. The building may then be tried again, or shed.
  spec heard = (old @board.circuits[id]).after(news)
  claim @board.circuits[id] == heard
    or (heard.stage is :waiting and @is_cleared(id))
    or (heard.most() > heard.predicted
      and news is :settled(_) | :never_settled
      and @board.circuits[id] == Circuit { ..heard, stage: :opening })

  claim if news is :settled(_) | :never_settled and heard.most() > heard.predicted {
    @board.circuits[id].stage is :opening
      or board.is_within(@board.circuits, @board.limits, @buildings[id].phase)
  }

  // The generator stays within its limits for as long as no meter reads above what was set aside.
  claim if board.are_within(old @board.circuits, @board.limits)
      and heard.most() <= (old @board.circuits[id]).most() {
    board.are_within(@board.circuits, @board.limits)
  }

  // So it stays within them for as long as no meter reads above its building's listed surge.
  spec is_above_list = news is :peaked(amps) | :settled(amps) and amps > (old @buildings)[id].surge
  claim if board.are_within(old @board.circuits, @board.limits) and not is_above_list {
    board.are_within(@board.circuits, @board.limits)
  }

  // Every reading reaches the building's own estimate at once, and its kind's when the start ends.
  claim if news is :peaked(amps) | :settled(amps) { @surges.own_peak(@buildings[id].name) >= amps }
  claim if news is :settled(_) | :never_settled { @surges.expects(@buildings[id], heard.peak) }

  // No building is taken to have drawn more than its own meter has shown.
  claim every name: Text {
    @surges.own_peak(name) == (old @surges).own_peak(name)
      or (name == @buildings[id].name and @surges.own_peak(name) <= heard.peak)
  }

  @board.hear(id, news)
  if news is :peaked(amps) { @surges.record_peak(@buildings[id].name, amps) }
  var events: List<Event> = [@change_of(id)]
  if news is :settled(_) | :never_settled {
    events += @learn_from(id)
    @board.shed_if_overdrawn(id)
    if @board.circuits[id].stage is :opening { events.push(@change_of(id)) }
  }

  events + @close_next_group()
}

// Whatever fits is closed as soon as the board falls quiet, so a quiet board is a finished one.
pub fn Dispatcher.is_finished(self) -> Bool { not @board.is_busy() }

// No more groups are chosen, but what's under way is seen through.
pub fn Dispatcher.stop(edit self) -> List<Event> {
  claim identical(self, Dispatcher { ..old self, was_stopped: @was_stopped })
  claim @was_stopped == (old @was_stopped or not @is_finished())

  if @is_finished() { return [] }
  @was_stopped = true
  [:stopping]
}

pub fn Dispatcher.stage_of(self, id: Size) -> Stage { @board.circuits[id].stage }

// A shared port keeps its dispatcher to itself, so the crew needs a method to get the outcome back.
pub fn Dispatcher.snapshot(self) -> Dispatcher { self }

// Returns the limit that stops a waiting building from starting, if there is one.
pub fn Dispatcher.obstacle(self, forecast: Forecast, id: Size) -> Breach? {
  proved require id < @buildings.size and @board.adds_up_to(forecast)
  claim never panics except [supply.Loads.plus]
  claim (result is none) == @board.has_room(@buildings[id].phase, @estimate(id))

  @board.limits.breach(forecast.with_start(@buildings[id].phase, @estimate(id)))
}

fn Dispatcher.change_of(self, id: Size) -> Event {
  :changed(@buildings[id].name, @board.circuits[id])
}
