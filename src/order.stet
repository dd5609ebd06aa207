// The order of starts: who closes next, and who waits.
part of dispatcher

// The named building is under way, or is waiting though there's room for it.
spec fn Dispatcher.is_named_due(self) -> Bool {
  @named is some(id) and (@board.circuits[id].stage.is_busy or @could_start(id))
}

// There's no room for anyone who's waiting ahead of this building on its phase.
spec fn Dispatcher.passes_nobody(self, id: Size) -> Bool {
  any place in 0..@queue.size {
    @queue[place] == id and every ahead in 0..place {
      @buildings[@queue[ahead]].phase != @buildings[id].phase or not @could_start(@queue[ahead])
    }
  }
}

fn Dispatcher.close_next_group(edit self) -> List<Event> {
  claim @has_only_cleared(old self) and @overlooks_nobody()

  // Nobody goes ahead of a named building that there's room for, or starts beside it.
  claim if (old self).is_named_due() {
    every id, circuit in @board.circuits { @named == id or circuit == (old @board.circuits)[id] }
  }

  if @was_stopped { return [] }

  // A surge above its prediction puts the estimates in doubt, until it settles and revises them.
  if @board.circuits.any(each => each.stage is :starting and each.peak > each.predicted) {
    return []
  }

  group = if @awaited() is some(id) { @close_for_named(id) } else { @close_in_order() }
  if group.is_empty() { [] } else { [:closing(group)] }
}

// Returns the named building if it holds up all three phases, as it does while it's under way, fits
// or can be brought on. Otherwise it's like any other.
fn Dispatcher.awaited(self) -> Size? {
  claim if result is some(id) {
    @named == id and (@board.circuits[id].stage.is_busy or @board.circuits[id].stage is :waiting)
  } else {
    not @is_named_due()
  }

  id = try @named
  if @board.circuits[id].stage.is_busy { return id }
  if not @is_waiting(id) { return none }
  if @obstacle(@board.forecast(), id) is none { return id }

  prospects = Prospects.new(self, @lasting_loads())
  if prospects.can_be_brought_on(@buildings[id].phase, @estimate(id)) { id } else { none }
}

// The named building starts alone once nothing is under way. Until it fits, others go ahead of it.
fn Dispatcher.close_for_named(edit self, id: Size) -> List<Start> {
  proved require not @was_stopped and not @has_unexpected_surge() and @named == id
  proved require @board.circuits[id].stage.is_busy or @board.circuits[id].stage is :waiting
  claim @has_only_cleared(old self) and @overlooks_nobody()
  claim if (old self).is_named_due() {
    every other, circuit in @board.circuits {
      other == id or circuit == (old @board.circuits)[other]
    }
  }

  if @board.is_busy() { return [] }
  if @try_close(id) is some(start) { [start] } else { @close_ahead_of(@buildings[id].phase) }
}

// One pass along the queue. A building that has to wait may hold up its phase, so that those behind
// it can't take its room.
data Walk {
  lasting: Loads,          // No start changes these, so they're added up once.
  place: Size = 0,         // The next place to look at.
  held: List<Phase> = [],  // In the order that they came to be held up.
}

// Whoever has been passed either has no room, or is on a phase that's held up.
spec fn Dispatcher.has_passed_fairly(self, held: [Phase], place: Int) -> Bool {
  place <= @queue.size and every ahead in 0..place {
    held.has(@buildings[@queue[ahead]].phase) or not @could_start(@queue[ahead])
  }
}

// Closes each building whose place has come. If that leaves nothing under way, waiting can't help,
// so others go ahead of the first that holds up its phase.
fn Dispatcher.close_in_order(edit self) -> List<Start> {
  proved require not @was_stopped and not @has_unexpected_surge() and not @is_named_due()
  claim @has_only_cleared(old self) and not @is_named_due() and @overlooks_nobody()

  var group = List<Start>(), walk = Walk { lasting: @lasting_loads() }
  while @next_to_start(edit walk) is some(id) {
    invariant @has_only_cleared(old self) and not @is_named_due()
    invariant @has_passed_fairly(walk.held, walk.place) and @carries(walk.lasting)

    if @try_close(id) is some(start) { group.push(start) }
  }

  if not @board.is_busy() and walk.held.first() is some(phase) { return @close_ahead_of(phase) }

  group
}

// Walks on to the next building that may start now. The `match` says why each of the others waits.
fn Dispatcher.next_to_start(self, edit walk: Walk) -> Size? {
  proved require @has_passed_fairly(walk.held, walk.place) and @carries(walk.lasting)
  claim walk.lasting == old walk.lasting
  claim if result is some(id) {
    walk.place > 0
      and walk.place <= @queue.size
      and @queue[walk.place - 1] == id
      and @has_passed_fairly(walk.held, walk.place - 1)
      and @passes_nobody(id)
      and not @repeats_a_guess(id)
  } else {
    @has_passed_fairly(walk.held, @queue.size)
  }

  var prospects = Prospects.new(self, walk.lasting)
  while walk.place < @queue.size {
    invariant @has_passed_fairly(walk.held, walk.place)

    id = @queue[walk.place]
    walk.place += 1
    phase = @buildings[id].phase
    if not @is_waiting(id) or walk.held.has(phase) { continue }

    match prospects.of(phase, @estimate(id)) {
      :fits if not @awaits_first_of_kind(id) => return id
      :fits | :worth_waiting_for => walk.held.push(phase)
      :no_way_in | :hopeless => {}
    }

    if Phase.all.all(each => walk.held.has(each)) { break }  // Nobody further on can start.
  }

  none
}

// Closes the group that goes ahead of a building on this phase.
fn Dispatcher.close_ahead_of(edit self, own_phase: Phase) -> List<Start> {
  proved require not @was_stopped and @is_finished() and not @is_named_due()
  claim @has_only_cleared(old self) and not @is_named_due() and @overlooks_nobody()

  chosen = @group_ahead_of(own_phase)
  var group = List<Start>()
  for at, id in chosen {
    invariant @has_only_cleared(old self) and not @is_named_due()
    invariant if at == 0 { identical(self, old self) } else { not @is_finished() }
    invariant every other in 0..@buildings.size {
      ((old self).could_start(other) or not @could_start(other))
        and (not @board.circuits[other].stage.is_busy or chosen[..at].has(other))
    }

    if @try_close(id) is some(start) { group.push(start) }
  }

  group
}

fn Dispatcher.group_ahead_of(self, own_phase: Phase) -> List<Size> {
  proved require @is_finished()
  claim every id in result {
    id < @buildings.size and @could_start(id) and @passes_nobody(id)
  }

  claim if result.is_empty() {
    every id in 0..@buildings.size { not @could_start(id) }
  }

  claim every later in 0..result.size {
    kind = @buildings[result[later]].kind
    @surges.has_measured(kind)
      or every earlier in 0..later { @buildings[result[earlier]].kind != kind }
  }

  var waiting = Lineup.new(@candidates(), @surges.measured_kinds())
  group = waiting.take_group(own_phase, @board.room())
  prove every each in group { @is_waiting_as(each) }
  prove every later, each in group {
    @surges.has_measured(each.building.kind)
      or every earlier in 0..later { group[earlier].building.kind != each.building.kind }
  }

  group.map(each => @queue[each.place])
}

// The candidate is a building that's waiting, with its current estimate.
spec fn Dispatcher.is_waiting_as(self, candidate: Candidate) -> Bool {
  candidate.place < @queue.size
    and @board.circuits[@queue[candidate.place]].stage is :waiting
    and candidate.phase == @buildings[@queue[candidate.place]].phase
    and candidate.building.kind == @buildings[@queue[candidate.place]].kind
    and candidate.estimate == @estimate(@queue[candidate.place])
}

// Everyone who's waiting, in the order of the queue.
fn Dispatcher.candidates(self) -> List<Candidate> {
  claim are_in_order(result) and every each in result { @is_waiting_as(each) }
  claim every place, id in @queue {
    @board.circuits[id].stage is not :waiting or any each in result { each.place == place }
  }

  var waiting = List<Candidate>()
  for place, id in @queue {
    invariant every each in waiting { each.place < place }

    if not @is_waiting(id) { continue }
    building = @buildings[id]
    waiting.push(Candidate { place, phase: building.phase, estimate: @estimate(id), building })
  }

  waiting
}

fn Dispatcher.try_close(edit self, id: Size) -> Start? {
  proved require not @was_stopped and not @has_unexpected_surge()
  proved require id < @buildings.size and not @repeats_a_guess(id)
  proved require not @is_named_due() or (@named == id and @is_finished())
  proved require @named == id or @passes_nobody(id)
  claim @has_only_cleared(old self)
  claim (old self).is_named_due() or not @is_named_due()
  claim every other, circuit in @board.circuits {
    other == id or circuit == (old @board.circuits)[other]
  }

  claim every other in 0..@buildings.size {
    (old self).could_start(other) or not @could_start(other)
  }

  claim (result is none) == not (old self).could_start(id)
  claim if result is none { identical(self, old self) } else { not @is_finished() }

  surge = try Amps.of(@estimate(id))  // A larger one is above any phase's limit.
  if not @board.try_close(id, surge) { return none }
  Start { name: @buildings[id].name, phase: @buildings[id].phase, surge }
}

fn Dispatcher.is_waiting(self, id: Size) -> Bool { @board.circuits[id].stage is :waiting }

// The first building of a kind starts without the others, so that a wrong guess is made only once.
fn Dispatcher.awaits_first_of_kind(self, id: Size) -> Bool {
  kind = @buildings[id].kind
  not @surges.has_measured(kind) and @queue.any(other => {
    @board.circuits[other].stage.is_busy and @buildings[other].kind == kind
  })
}
