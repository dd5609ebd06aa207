// Chooses the next group of buildings after each piece of news. It only proposes: the board
// decides.
import ./block { Amps, Building, Phase }
import ./board { Board }
import ./circuit { Circuit, News, Stage }
import ./logbook { Logbook }
import ./outlook { Candidate, Outlook }
import ./supply { Breach, Forecast, Limits, Loads }
import ./surges { Surges }

pub type Event =
  | closing(group: List<Start>)
  | changed(name: Text, circuit: Circuit)
  | revised(kind: Text, percent: surges.Percent)
  | stopping

pub data Start { name: Text, phase: Phase, surge: Amps }

pub type Dispatcher {
  pub readonly buildings: List<Building>,
  pub readonly board: Board,
  named: Size?,       // The building that goes first and alone, if there is one.
  queue: List<Size>,  // Every building's id, in the order that they should start.
  surges: Surges,     // What this run's meters have shown.
  floors: List<Int>,  // The least that each estimate may be, going by the logbook.
  logged: ProofOnly<Logbook>,
  pub readonly was_stopped: Bool = false,
}
  claim @board.circuits.size == @buildings.size
  claim every id in 0..@buildings.size { @board.circuits[id].phase == @buildings[id].phase }
  // A switch that has been told to close has had at least its listed surge set aside.
  claim every id, circuit in @board.circuits {
    circuit.stage is :waiting or circuit.predicted >= @buildings[id].surge
  }
  claim @surges.is_backed_by(@buildings)
  claim surges.are_floors(@floors, @buildings, @logged)
  claim every id in @queue { id < @buildings.size }
  claim every id in 0..@buildings.size { @queue.has(id) }
  claim if @named is some(id) { id < @buildings.size }
  // While the named building is under way, no other is. So no other switch is being told to close.
  claim if @named is some(id) and @board.circuits[id].stage.is_busy {
    every other, circuit in @board.circuits { other == id or not circuit.stage.is_busy }
  }
  claim every pub method {
    @buildings == old @buildings
      and @named == old @named
      and @floors == old @floors
      and identical(@logged, old @logged)
      and @board.limits == old @board.limits
      and (@was_stopped or not old @was_stopped)
  }
  // A switch comes to be closing only with room for its latest estimate.
  claim every pub method {
    every id, circuit in @board.circuits {
      circuit.stage is not :closing or circuit == (old @board.circuits)[id] or @is_cleared(id)
    }
  }
  // A load that other phases may be leaning on is never taken away.
  claim every pub method {
    every id, circuit in old @board.circuits {
      circuit.stage is not :on or @board.circuits[id] == circuit
    }
  }
  claim every pub method { @surges.remembers(old @surges) }
  // No estimate ever falls.
  claim every pub method {
    every building in @buildings {
      @surges.estimate(building) >= (old @surges).estimate(building)
    }
  }
  claim every pub method {
    if (old self).overlooks_nobody() { @overlooks_nobody() }
  }

// Two buildings of this kind have each shown a peak of more than twice their listed surge.
spec fn Dispatcher.has_two_outliers(self, kind: Str) -> Bool {
  any first in @buildings {
    first.kind == kind and @surges.is_outlier(first) and any second in @buildings {
      second.kind == kind and @surges.is_outlier(second) and second.name != first.name
    }
  }
}

// The building is waiting, though there's room for it.
pub spec fn Dispatcher.could_start(self, id: Size) -> Bool {
  @board.circuits[id].stage is :waiting and @board.has_room(@buildings[id].phase, @estimate(id))
}

// The named building is under way, or is waiting though there's room for it.
spec fn Dispatcher.is_named_due(self) -> Bool {
  @named is some(id) and (@board.circuits[id].stage.is_busy or @could_start(id))
}

// There's no room for anyone who's waiting ahead of this building on its phase.
spec fn Dispatcher.passes_nobody(self, id: Size) -> Bool {
  any place in 0..@queue.size {
    @queue[place] == id and every ahead in 0..place {
      @buildings[@queue[ahead]].phase != @buildings[id].phase or not @could_start(@queue[ahead])
    }
  }
}

// Unless it was stopped, the run doesn't finish while there's room for anyone who's waiting.
pub spec fn Dispatcher.overlooks_nobody(self) -> Bool {
  @was_stopped or not @is_finished() or every id in 0..@buildings.size { not @could_start(id) }
}

// The board has set aside this building's current estimate, and is within its limits. Nothing
// that's under way could be about to show that estimate wrong, by a first start or an unexpected
// surge.
spec fn Dispatcher.is_cleared(self, id: Size) -> Bool {
  circuit = @board.circuits[id]
  not @was_stopped
    and circuit.stage is :closing
    and circuit.most() == @estimate(id)
    and board.are_within(@board.circuits, @board.limits)
    and not @has_unexpected_surge()
    and not @repeats_a_guess(id)
}

// No meter has shown how this building's kind starts, and another of that kind is under way.
spec fn Dispatcher.repeats_a_guess(self, id: Size) -> Bool {
  kind = @buildings[id].kind
  not @surges.has_measured(kind) and any other in 0..@buildings.size {
    other != id and @buildings[other].kind == kind and @board.circuits[other].stage.is_busy
  }
}

spec fn Dispatcher.has_unexpected_surge(self) -> Bool {
  any circuit in @board.circuits {
    circuit.stage is :starting and circuit.peak > circuit.predicted
  }
}

// A circuit is as it was `before`, unless it was waiting and has been cleared to close.
spec fn Dispatcher.is_same_or_cleared(self, before: Dispatcher, id: Size) -> Bool {
  @board.circuits[id] == before.board.circuits[id]
    or (before.board.circuits[id].stage is :waiting and @is_cleared(id))
}

// Nothing has changed since `before`, except that some buildings have been cleared to close.
spec fn Dispatcher.has_only_cleared(self, before: Dispatcher) -> Bool {
  identical(self, Dispatcher { ..before, board: @board })
    and @board.limits == before.board.limits
    and every id in 0..@buildings.size { @is_same_or_cleared(before, id) }
}

// Within a priority, whoever has been dark longest goes first. After that the largest surges do,
// while there's still room for them. The named building has its usual place, for when it isn't
// awaited.
pub fn Dispatcher.new(
  buildings: [Building],
  limits: Limits,
  logged: Logbook = Logbook.new(),
  named: Size? = none,
) -> Dispatcher {
  require if named is some(id) { id < buildings.size }
  claim result.buildings == buildings and result.board.limits == limits and not result.was_stopped
  claim identical(result.logged, logged) and result.named == named
  claim every circuit in result.board.circuits { circuit.stage is :waiting }

  turns = buildings.map(building => logged.turn(building.name))
  var queue = List.filled_by(buildings.size, id => Size(id))
  queue.sort_with((id, other) => {
    if buildings[id].priority != buildings[other].priority {
      Int(buildings[id].priority) < Int(buildings[other].priority)
    } else if turns[id] != turns[other] {
      turns[id].is_above(turns[other])
    } else {
      buildings[id].surge > buildings[other].surge
    }
  })

  Dispatcher {
    buildings,
    board: Board.new(buildings, limits),
    named,
    queue,
    surges: Surges.new(),
    floors: surges.floors(buildings, logged),
    logged: proof_only(logged),
  }
}

pub fn Dispatcher.begin(edit self) -> List<Event> {
  claim @has_only_cleared(old self) and @overlooks_nobody()

  @close_next_group()
}

pub fn Dispatcher.hear(edit self, id: Size, news: News) -> List<Event> {
  require id < @buildings.size
  claim @was_stopped == old @was_stopped and @overlooks_nobody()

  // News of one building changes no other, except to clear it to close.
  claim every other in 0..@buildings.size { other == id or @is_same_or_cleared(old self, other) }

  // The board hears the news as it came. The building may then be tried again, or shed.
  spec heard = (old @board.circuits[id]).after(news)
  claim @board.circuits[id] == heard
    or (heard.stage is :waiting and @is_cleared(id))
    or (heard.most() > heard.predicted
      and news is :settled(_) | :never_settled
      and @board.circuits[id] == Circuit { ..heard, stage: :opening })

  claim if news is :settled(_) | :never_settled and heard.most() > heard.predicted {
    @board.circuits[id].stage is :opening
      or board.is_within(@board.circuits, @board.limits, @buildings[id].phase)
  }

  // The generator stays within its limits for as long as no meter reads above what was set aside.
  claim if board.are_within(old @board.circuits, @board.limits)
      and heard.most() <= (old @board.circuits[id]).most() {
    board.are_within(@board.circuits, @board.limits)
  }

  // So it stays within them for as long as no meter reads above its building's listed surge.
  spec is_above_list = news is :peaked(amps) | :settled(amps) and amps > (old @buildings)[id].surge
  claim if board.are_within(old @board.circuits, @board.limits) and not is_above_list {
    board.are_within(@board.circuits, @board.limits)
  }

  // Every reading reaches the building's own estimate at once, and its kind's when the start ends.
  claim if news is :peaked(amps) | :settled(amps) { @surges.own_peak(@buildings[id].name) >= amps }
  claim if news is :settled(_) | :never_settled { @surges.expects(@buildings[id], heard.peak) }

  // No building is taken to have drawn more than its own meter has shown.
  claim every name: Text {
    @surges.own_peak(name) == (old @surges).own_peak(name)
      or (name == @buildings[id].name and @surges.own_peak(name) <= heard.peak)
  }

  @board.hear(id, news)
  if news is :peaked(amps) { @surges.record_peak(@buildings[id].name, amps) }
  var events: List<Event> = [@change_of(id)]
  if news is :settled(_) | :never_settled {
    events += @learn_from(id)
    @board.shed_if_overdrawn(id)
    if @board.circuits[id].stage is :opening { events.push(@change_of(id)) }
  }

  events + @close_next_group()
}

// Whatever fits is closed as soon as the board falls quiet, so a quiet board is a finished one.
pub fn Dispatcher.is_finished(self) -> Bool { not @board.is_busy() }

// No more groups are chosen, but what's under way is seen through.
pub fn Dispatcher.stop(edit self) -> List<Event> {
  claim identical(self, Dispatcher { ..old self, was_stopped: @was_stopped })
  claim @was_stopped == (old @was_stopped or not @is_finished())

  if @is_finished() { return [] }
  @was_stopped = true
  [:stopping]
}

pub fn Dispatcher.stage_of(self, id: Size) -> Stage { @board.circuits[id].stage }

// The most that the building's meter has shown in this run, over all of its starts.
pub fn Dispatcher.highest_peak(self, id: Size) -> Amps { @surges.own_peak(@buildings[id].name) }

pub fn Dispatcher.snapshot(self) -> Dispatcher { self }

pub fn Dispatcher.estimate(self, id: Size) -> Int {
  require id < @buildings.size
  claim never panics
  claim result == max(@floors[id], @surges.estimate(@buildings[id]))
  claim result >= @surges.own_peak(@buildings[id].name)
  claim result >= @logged.peak(@buildings[id].name)

  // One building alone never takes another's estimate above twice its listed surge.
  claim result <= 2 * @buildings[id].surge
    or result == @surges.own_peak(@buildings[id].name)
    or result == @logged.peak(@buildings[id].name)
    or @has_two_outliers(@buildings[id].kind)
    or (@logged.peak(@buildings[id].name) == 0
      and surges.has_two_logged_outliers(@buildings, @logged, @buildings[id].kind))

  from_meters = @surges.estimate(@buildings[id])
  prove from_meters <= 2 * @buildings[id].surge
    or from_meters == @surges.own_peak(@buildings[id].name)
    or @has_two_outliers(@buildings[id].kind)

  max(@floors[id], from_meters)
}

// Returns the limit that stops a waiting building from starting, if there is one.
pub fn Dispatcher.obstacle(self, forecast: Forecast, id: Size) -> Breach? {
  proved require id < @buildings.size and @board.adds_up_to(forecast)
  claim never panics except [supply.Loads.plus]
  claim (result is none) == @board.has_room(@buildings[id].phase, @estimate(id))

  @board.limits.breach(forecast.with_start(@buildings[id].phase, @estimate(id)))
}

fn Dispatcher.change_of(self, id: Size) -> Event {
  :changed(@buildings[id].name, @board.circuits[id])
}

fn Dispatcher.learn_from(edit self, id: Size) -> List<Event> {
  require id < @buildings.size
  claim identical(self, Dispatcher { ..old self, surges: @surges })
  claim @surges.remembers(old @surges)
  claim @surges.expects(@buildings[id], @board.circuits[id].peak)
  claim @surges.own_peak(@buildings[id].name)
    == max(@board.circuits[id].peak, (old @surges).own_peak(@buildings[id].name))
  claim every name: Text {
    name == @buildings[id].name or @surges.own_peak(name) == (old @surges).own_peak(name)
  }

  building = @buildings[id]
  peak = @board.circuits[id].peak
  if peak == 0 { return [] }  // The meter showed nothing.

  before = @surges.percent(building.kind)
  @surges.learn(building, peak)
  after = @surges.percent(building.kind)
  if after == before { [] } else { [:revised(building.shown_kind, after)] }
}

fn Dispatcher.close_next_group(edit self) -> List<Event> {
  claim @has_only_cleared(old self) and @overlooks_nobody()

  // Nobody goes ahead of a named building that there's room for, or starts beside it.
  claim if (old self).is_named_due() {
    every id, circuit in @board.circuits { @named == id or circuit == (old @board.circuits)[id] }
  }

  if @was_stopped { return [] }

  // A surge above its prediction puts the estimates in doubt, until it settles and revises them.
  if @board.circuits.any(each => each.stage is :starting and each.peak > each.predicted) {
    return []
  }

  awaited = @awaited()
  var group = if awaited is some(id) { @close_alone(id) } else { @close_in_order() }
  if not @board.is_busy() and (awaited else @first_worth_waiting_for()) is some(first) {
    group = @close_ahead_of(first)
  }

  if group.is_empty() { [] } else { [:closing(group)] }
}

// The named building holds up all three phases while it's under way, or waiting for it would bring
// it on. Otherwise it's like any other.
fn Dispatcher.awaited(self) -> Size? {
  claim if result is some(id) {
    @named == id and (@board.circuits[id].stage.is_busy or @board.circuits[id].stage is :waiting)
  } else {
    not @is_named_due()
  }

  id = try @named
  stage = @board.circuits[id].stage
  if stage.is_busy or (stage is :waiting and @can_be_brought_on(id)) { id } else { none }
}

fn Dispatcher.can_be_brought_on(self, id: Size) -> Bool {
  proved require id < @buildings.size
  claim if @could_start(id) { result }

  if @obstacle(@board.forecast(), id) is none { return true }
  @could_fit_later(@lasting_loads(), id)
    and @outlook()
      .brings_on(@buildings[id].phase, @estimate(id), kind => @surges.has_measured(kind))
}

fn Dispatcher.close_alone(edit self, id: Size) -> List<Start> {
  proved require not @was_stopped and not @has_unexpected_surge() and @named == id
  proved require @board.circuits[id].stage.is_busy or @board.circuits[id].stage is :waiting
  claim @has_only_cleared(old self)
  claim every other, circuit in @board.circuits {
    other == id or circuit == (old @board.circuits)[other]
  }

  claim if @is_finished() { identical(self, old self) and not @is_named_due() }

  if not @board.is_busy() and @try_close(id) is some(start) { [start] } else { [] }
}

// A building that has to wait holds up its phase, so that those behind it can't take its room.
fn Dispatcher.close_in_order(edit self) -> List<Start> {
  proved require not @was_stopped and not @has_unexpected_surge() and not @is_named_due()
  claim @has_only_cleared(old self) and not @is_named_due()

  lasting = @lasting_loads()
  var group = List<Start>(), held = List<Phase>(), ways_in = WaysIn()
  for place in 0..@queue.size {
    invariant @has_only_cleared(old self) and not @is_named_due() and @are_current(ways_in)
    invariant every phase: Phase { lasting.on(phase) <= board.most_on(@board.circuits, phase) }
    invariant every ahead in 0..place {
      held.has(@buildings[@queue[ahead]].phase) or not @could_start(@queue[ahead])
    }

    id = @queue[place]
    phase = @buildings[id].phase
    if held.has(phase) or not @is_worth_waiting_for(lasting, edit ways_in, id) { continue }
    if not @awaits_first_of_kind(id) and @try_close(id) is some(start) {
      group.push(start)
      ways_in.clear()
    } else {
      held.push(phase)
    }
  }

  group
}

// When no phase's next building fits and waiting can't help, later ones may go ahead. Load on the
// other phases may yet make room for the one they pass, so its own phase is the last resort.
fn Dispatcher.close_ahead_of(edit self, first: Size) -> List<Start> {
  proved require not @was_stopped and @is_finished() and not @is_named_due()
  claim @has_only_cleared(old self) and @overlooks_nobody()

  own_phase = @buildings[first].phase
  var group = List<Start>()
  for at, phase in Phase.all {
    invariant @has_only_cleared(old self) and not @is_named_due()
    invariant if group.is_empty() { identical(self, old self) } else { not @is_finished() }
    invariant if group.is_empty() {
      every id in 0..@buildings.size {
        @buildings[id].phase == own_phase or Int(@buildings[id].phase) >= at or not @could_start(id)
      }
    }

    if phase != own_phase and @close_any_on(phase) is some(start) { group.push(start) }
  }

  if group.is_empty() and @close_any_on(own_phase) is some(start) { group.push(start) }
  group
}

fn Dispatcher.close_any_on(edit self, phase: Phase) -> Start? {
  proved require not @was_stopped and not @has_unexpected_surge() and not @is_named_due()
  claim @has_only_cleared(old self) and not @is_named_due()
  claim if result is none { identical(self, old self) } else { not @is_finished() }
  claim if @is_finished() {
    every id in 0..@buildings.size { @buildings[id].phase != phase or not @could_start(id) }
  }

  forecast = @board.forecast()
  chosen = try @queue.first_where(id => {
    @is_waiting(id) and @buildings[id].phase == phase and @obstacle(forecast, id) is none
  })

  // One that waits only for the first of its kind keeps its place.
  if @awaits_first_of_kind(chosen) { none } else { @try_close(chosen) }
}

fn Dispatcher.try_close(edit self, id: Size) -> Start? {
  proved require not @was_stopped and not @has_unexpected_surge()
  proved require id < @buildings.size and not @repeats_a_guess(id)
  proved require not @is_named_due() or (@named == id and @is_finished())
  proved require @named == id or @passes_nobody(id)
  claim @has_only_cleared(old self)
  claim (old self).is_named_due() or not @is_named_due()
  claim every other, circuit in @board.circuits {
    other == id or circuit == (old @board.circuits)[other]
  }

  claim every other in 0..@buildings.size {
    (old self).could_start(other) or not @could_start(other)
  }

  claim (result is none) == not (old self).could_start(id)
  claim if result is none { identical(self, old self) } else { not @is_finished() }

  surge = try Amps.of(@estimate(id))  // A larger one is above any phase's limit.
  if not @board.try_close(id, surge) { return none }
  Start { name: @buildings[id].name, phase: @buildings[id].phase, surge }
}

fn Dispatcher.is_waiting(self, id: Size) -> Bool { @board.circuits[id].stage is :waiting }

// The loads that no news will take away.
fn Dispatcher.lasting_loads(self) -> Loads {
  claim every phase: Phase { result.on(phase) <= board.most_on(@board.circuits, phase) }
  claim if @is_finished() {
    every phase: Phase { result.on(phase) == board.most_on(@board.circuits, phase) }
  }

  var loads = Loads {}
  for each in @board.circuits {
    if not each.stage.is_busy { loads = loads.plus(each.phase, each.most()) }
  }

  loads
}

// At best, a phase starts from a whole imbalance behind the others and peaks a whole one ahead.
fn Dispatcher.could_fit_later(self, lasting: Loads, id: Size) -> Bool {
  // It never rules out a building that fits now.
  claim if @could_start(id)
      and lasting.on(@buildings[id].phase) <= board.most_on(@board.circuits, @buildings[id].phase) {
    result
  }

  surge = @estimate(id)
  lasting.on(@buildings[id].phase) + surge <= @board.limits.per_phase
    and surge <= 2 * @board.limits.imbalance
}

// The largest surge that has a way in, for each phase that's been asked about since the board last
// changed. Looking ahead for each building in turn would be too slow on a long list.
type WaysIn = Map<Phase, Int>

spec fn Dispatcher.fits_no_more_than(self, phase: Phase, widest: Int) -> Bool {
  every surge: Int {
    surge <= 0 or surge <= widest or not @board.has_room(phase, surge)
  }
}

spec fn Dispatcher.are_current(self, ways_in: WaysIn) -> Bool {
  every phase, widest in ways_in { @fits_no_more_than(phase, widest) }
}

// A surge above the allowed imbalance needs load on both other phases, which may never come.
fn Dispatcher.is_worth_waiting_for(self, lasting: Loads, edit ways_in: WaysIn, id: Size) -> Bool {
  proved require id < @buildings.size and @are_current(ways_in)
  claim @are_current(ways_in)

  // It never rules out a building that fits now.
  claim if @could_start(id)
      and lasting.on(@buildings[id].phase) <= board.most_on(@board.circuits, @buildings[id].phase) {
    result
  }

  if not @is_waiting(id) or not @could_fit_later(lasting, id) { return false }
  (phase, surge) = (@buildings[id].phase, @estimate(id))
  surge <= @board.limits.imbalance or surge <= ways_in.get_or_insert_by(phase, () => @way_in(phase))
}

fn Dispatcher.first_worth_waiting_for(self) -> Size? {
  claim if result is some(id) {
    id < @buildings.size
  } else {
    every id in 0..@buildings.size { not @could_start(id) }
  }

  lasting = @lasting_loads()
  var ways_in = WaysIn()
  for place, id in @queue {
    invariant @are_current(ways_in) and every ahead in @queue[..place] { not @could_start(ahead) }

    if @is_worth_waiting_for(lasting, edit ways_in, id) { return id }
  }

  none
}

// A building that fits now has its way in, whatever the outlook.
fn Dispatcher.way_in(self, phase: Phase) -> Int {
  claim @fits_no_more_than(phase, result)

  max(@board.limits.room(@board.forecast()).on(phase), @outlook().way_in(phase))
}

// The starts under way have settled, and a building that's being opened draws nothing.
fn Dispatcher.outlook(self) -> Outlook {
  var forecast = Forecast {}, waiting = List<Candidate>(), kinds_under_way = List<Str>()
  for id in @queue {
    (building, circuit) = (@buildings[id], @board.circuits[id])
    Building { phase, amps, kind, .. } = building
    match circuit.stage {
      :waiting => waiting.push(Candidate { phase, amps, estimate: @estimate(id), kind })
      :closing | :silent | :starting => {
        forecast = forecast.with_settled(phase, amps)
        kinds_under_way.push(kind)
      }
      :on => forecast = forecast.with_settled(phase, circuit.steady)
      :unmetered | :unreachable => forecast = forecast.with_start(phase, circuit.most())
      :opening | :given_up => {}
    }
  }

  Outlook { limits: @board.limits, forecast, waiting, kinds_under_way }
}

// The first building of a kind starts without the others, so that a wrong guess is made only once.
fn Dispatcher.awaits_first_of_kind(self, id: Size) -> Bool {
  kind = @buildings[id].kind
  not @surges.has_measured(kind) and @queue.any(other => {
    @board.circuits[other].stage.is_busy and @buildings[other].kind == kind
  })
}
