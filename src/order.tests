// The order of starts, on drawn lists that are true and have no faults.
import random
import ./block { Priority }

// Of the starts that are under way, the one with the lowest `slowness` ends next.
data Outage { buildings: List<Building>, limits: Limits, slowness: List<Int>, named: Size? = none }

// Order only matters when room is tight, so many of the surges are above the allowed imbalance.
fn draw_outage(edit rng: random.Rng) -> Outage {
  limits = Limits { per_phase: 50 + 10 * rng.below(8), imbalance: 25 + 5 * rng.below(4) }
  buildings = List.filled_by(2 + rng.below(11), id => {
    (amps, is_large) = (5 + 5 * rng.below(5), rng.below(5) < 2)
    Building {
      name: "{id}",
      phase: Phase.all[rng.below(3)],
      amps,
      surge: if is_large { limits.imbalance + 5 * rng.below(6) } else { amps + 5 * rng.below(3) },
      kind: if rng.below(2) == 0 { "homes" } else { "{id}" },
      priority: Priority.all[rng.below(if is_large { 2 } else { 3 })],
    }
  })

  Outage { buildings, limits, slowness: buildings.map(_ => rng.below(100)) }
}

const outages_per_seed = 20

fn draw_outages(seed: u64) -> List<Outage> {
  var rng = random.new(seed)
  List.filled_by(outages_per_seed, _ => draw_outage(edit rng))
}

// Who is under way at the beginning, and then after each start has ended.
fn Outage.history(self) -> List<List<Int>> {
  var dispatcher = Dispatcher.new(@buildings, @limits, named: @named), history = List<List<Int>>()
  _ = dispatcher.begin()
  loop {
    under_way = ids(@buildings).filter(id => dispatcher.stage_of(id).is_busy)
    history.push(under_way)
    next = under_way.min_by(id => @slowness[id]) else return history
    _ = dispatcher.hear(next, :found_closed)
      + dispatcher.hear(next, :peaked(@buildings[next].surge))
    _ = dispatcher.hear(next, :settled(@buildings[next].amps))
  }
}

fn ids(buildings: [Building]) -> List<Int> { List.filled_by(buildings.size, id => id) }

test "a building that the other phases could never balance changes nobody's start" (seed: u64) {
  for outage in draw_outages(seed) {
    loads = Phase.all.map(phase => outage.buildings.filter(b => b.phase == phase).sum(b => b.amps))
    for phase in Phase.all {
      balance = min(loads[(Int(phase) + 1) % 3], loads[(Int(phase) + 2) % 3])
      surge = outage.limits.imbalance + balance + 1
      lift = Building { name: "lift", phase, amps: 10, surge, kind: "lift", priority: :high }
      expect Outage { ..outage, buildings: outage.buildings + [lift] }.history() == outage.history()
    }
  }
}

fn Outage.naming(self, id: Int) -> Outage { Outage { ..self, named: Size(id) } }

test "naming a building never costs it its power, and changes nothing if it stays off" (seed: u64) {
  for outage in draw_outages(seed) {
    usual = outage.history()
    for id in ids(outage.buildings) {
      history = outage.naming(id).history()
      if not history.any(under_way => under_way.has(id)) {
        expect not usual.any(under_way => under_way.has(id))
        expect history == usual
      }
    }
  }
}

// The rules in NOTES.md, followed slowly and to the letter.
type State = waiting | starting | on

data Model { outage: Outage, states: List<State> }

fn Model.building(self, id: Int) -> read Building { @outage.buildings[id] }

fn Model.all_that_are(self, state: State) -> List<Int> {
  ids(@outage.buildings).filter(id => @states[id] == state)
}

fn Model.queue(self) -> List<Int> {
  @all_that_are(:waiting).sorted_by(id => (Int(@building(id).priority), -@building(id).surge))
}

fn Model.settled_on(self, phase: Phase) -> Int {
  @all_that_are(:on).sum(id => if @building(id).phase == phase { @building(id).amps } else { 0 })
}

fn Model.fits(self, id: Int) -> Bool {
  phase = @building(id).phase
  surging = (@all_that_are(:starting) + [id]).filter(other => @building(other).phase == phase)
  load = @settled_on(phase) + surging.sum(other => @building(other).surge)
  load <= @outage.limits.per_phase and Phase.all.all(other => {
    other == phase or load - @settled_on(other) <= @outage.limits.imbalance
  })
}

fn Model.settled(self) -> Model {
  Model { ..self, states: @states.map(state => if state is :starting { State.on } else { state }) }
}

fn Model.has_way_in(self, id: Int) -> Bool {
  var future = @settled()
  while not future.fits(id) {
    others = future.queue().filter(other => @building(other).phase != @building(id).phase)
    next = others.first_where(other => future.fits(other)) else return false
    future.states[next] = :on
  }

  true
}

fn Model.holds_up_its_phase(self, id: Int) -> Bool {
  building = @building(id)
  if building.surge > @outage.limits.imbalance { return @has_way_in(id) }
  @settled_on(building.phase) + building.surge <= @outage.limits.per_phase
}

fn Model.awaits_first_of_kind(self, id: Int) -> Bool {
  alike = ids(@outage.buildings).filter(other => @building(other).kind == @building(id).kind)
  alike.any(other => @states[other] is :starting) and not alike.any(other => @states[other] is :on)
}

fn Model.start_first_that_fits(edit self, phase: Phase) {
  id = @queue().first_where(id => @building(id).phase == phase and @fits(id)) else return
  if not @awaits_first_of_kind(id) { @states[id] = :starting }
}

fn Model.go_ahead_of(edit self, id: Int) {
  own_phase = @building(id).phase
  for phase in Phase.all {
    if phase != own_phase { @start_first_that_fits(phase) }
  }

  if not @states.has(:starting) { @start_first_that_fits(own_phase) }
}

fn Model.would_bring_on(self, id: Int) -> Bool {
  var future = @settled()
  while not future.fits(id) {
    future.go_ahead_of(id)
    if not future.states.has(:starting) { return false }
    future = future.settled()
  }

  true
}

fn Model.start_group(edit self) {
  if @outage.named is some(id) and @states[id] is not :on {
    if @states[id] is :starting or @would_bring_on(id) {
      if @states.has(:starting) { return }
      if @fits(id) { @states[id] = :starting } else { @go_ahead_of(id) }
      return
    }
  }

  var held = List<Phase>()
  for id in @queue() {
    if held.has(@building(id).phase) { continue }
    if @fits(id) and not @awaits_first_of_kind(id) {
      @states[id] = :starting
    } else if @holds_up_its_phase(id) {
      held.push(@building(id).phase)
    }
  }

  if @states.has(:starting) { return }
  if @queue().first_where(id => @holds_up_its_phase(id)) is some(id) { @go_ahead_of(id) }
}

fn Outage.plain_history(self) -> List<List<Int>> {
  var model = Model { outage: self, states: List.filled(@buildings.size, State.waiting) }
  var history = List<List<Int>>()
  model.start_group()
  loop {
    under_way = model.all_that_are(:starting)
    history.push(under_way)
    next = under_way.min_by(id => @slowness[id]) else return history

    // A group is chosen after each piece of news: the switch's answer, the peak, and the settling.
    for _ in 0..2 { model.start_group() }
    model.states[next] = :on
    model.start_group()
  }
}

test "the order of starts agrees with a plain model" (seed: u64) {
  for outage in draw_outages(seed) { expect outage.history() == outage.plain_history() }
}

test "the order of starts agrees with a plain model, when the largest surge is named" (seed: u64) {
  for usual in draw_outages(seed) {
    largest = usual.buildings.find_max_by(building => building.surge) else continue
    expect usual.naming(largest).history() == usual.naming(largest).plain_history()
  }
}
