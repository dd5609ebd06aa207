// The order of starts: who closes next, and who waits.
part of dispatcher

// The named building is under way, or is waiting though there's room for it.
spec fn Dispatcher.is_named_due(self) -> Bool {
  @named is some(id) and (@board.circuits[id].stage.is_busy or @could_start(id))
}

// There's no room for anyone who's waiting ahead of this building on its phase.
spec fn Dispatcher.passes_nobody(self, id: Size) -> Bool {
  any place in 0..@queue.size {
    @queue[place] == id and every ahead in 0..place {
      @buildings[@queue[ahead]].phase != @buildings[id].phase or not @could_start(@queue[ahead])
    }
  }
}

fn Dispatcher.close_next_group(edit self) -> List<Event> {
  claim @has_only_cleared(old self) and @overlooks_nobody()

  // Nobody goes ahead of a named building that there's room for, or starts beside it.
  claim if (old self).is_named_due() {
    every id, circuit in @board.circuits { @named == id or circuit == (old @board.circuits)[id] }
  }

  if @was_stopped { return [] }

  // A surge above its prediction puts the estimates in doubt, until it settles and revises them.
  if @board.circuits.any(each => each.stage is :starting and each.peak > each.predicted) {
    return []
  }

  group = if @awaited() is some(id) { @close_for_named(id) } else { @close_in_order() }
  if group.is_empty() { [] } else { [:closing(group)] }
}

// Returns the named building if it holds up all three phases, as it does while it's under way, fits
// or can be brought on. Otherwise it's like any other.
fn Dispatcher.awaited(self) -> Size? {
  claim if result is some(id) {
    @named == id and (@board.circuits[id].stage.is_busy or @board.circuits[id].stage is :waiting)
  } else {
    not @is_named_due()
  }

  id = try @named
  if @board.circuits[id].stage.is_busy { return id }
  if not @is_waiting(id) { return none }
  if @obstacle(@board.forecast(), id) is none { return id }
  if Prospects.new(self).can_be_brought_on(@buildings[id].phase, @estimate(id)) { id } else { none }
}

// The named building starts alone once nothing is under way. Until it fits, others go ahead of it.
fn Dispatcher.close_for_named(edit self, id: Size) -> List<Start> {
  proved require not @was_stopped and not @has_unexpected_surge() and @named == id
  proved require @board.circuits[id].stage.is_busy or @board.circuits[id].stage is :waiting
  claim @has_only_cleared(old self) and @overlooks_nobody()
  claim if (old self).is_named_due() {
    every other, circuit in @board.circuits {
      other == id or circuit == (old @board.circuits)[other]
    }
  }

  if @board.is_busy() { return [] }
  if @try_close(id) is some(start) { [start] } else { @close_ahead_of(@buildings[id].phase) }
}

// One pass along the queue. A building that has to wait may hold up its phase, so that those behind
// it can't take its room.
data Walk {
  place: Size = 0,         // The next place to look at.
  held: List<Phase> = [],  // In the order that they came to be held up.
}

// Whoever has been passed either has no room, or is on a phase that's held up.
spec fn Dispatcher.has_passed_fairly(self, held: [Phase], place: Int) -> Bool {
  place <= @queue.size and every ahead in 0..place {
    held.has(@buildings[@queue[ahead]].phase) or not @could_start(@queue[ahead])
  }
}

// Closes each building whose place has come. If that leaves nothing under way, waiting can't help,
// so others go ahead of the first that holds up its phase.
fn Dispatcher.close_in_order(edit self) -> List<Start> {
  proved require not @was_stopped and not @has_unexpected_surge() and not @is_named_due()
  claim @has_only_cleared(old self) and not @is_named_due() and @overlooks_nobody()

  var group = List<Start>(), walk = Walk {}
  while @next_to_start(edit walk) is some(id) {
    invariant @has_only_cleared(old self) and not @is_named_due()
    invariant @has_passed_fairly(walk.held, walk.place)

    if @try_close(id) is some(start) { group.push(start) }
  }

  if not @board.is_busy() and walk.held.first() is some(phase) { return @close_ahead_of(phase) }

  group
}

// Walks on to the next building that may start now. This is where each of the others waits.
fn Dispatcher.next_to_start(self, edit walk: Walk) -> Size? {
  proved require @has_passed_fairly(walk.held, walk.place)
  claim if result is some(id) {
    walk.place > 0
      and walk.place <= @queue.size
      and @queue[walk.place - 1] == id
      and @has_passed_fairly(walk.held, walk.place - 1)
      and @passes_nobody(id)
      and not @repeats_a_guess(id)
  } else {
    @has_passed_fairly(walk.held, @queue.size)
  }

  var prospects = Prospects.new(self)
  while walk.place < @queue.size {
    invariant @has_passed_fairly(walk.held, walk.place)

    id = @queue[walk.place]
    walk.place += 1
    phase = @buildings[id].phase
    if not @is_waiting(id) or walk.held.has(phase) { continue }

    match prospects.of(phase, @estimate(id)) {
      :fits if not @awaits_first_of_kind(id) => return id
      :fits | :worth_waiting_for => walk.held.push(phase)
      :no_way_in | :hopeless => {}
    }

    if Phase.all.all(each => walk.held.has(each)) { break }  // Nobody further on can start.
  }

  none
}

// When no phase's next building fits and waiting can't help, later ones may go ahead. Load on the
// other phases may yet make room for the one they pass, so its own phase is the last resort.
fn Dispatcher.close_ahead_of(edit self, own_phase: Phase) -> List<Start> {
  proved require not @was_stopped and @is_finished() and not @is_named_due()
  claim @has_only_cleared(old self) and not @is_named_due() and @overlooks_nobody()

  var group = List<Start>()
  for at, phase in Phase.all {
    invariant @has_only_cleared(old self) and not @is_named_due()
    invariant if group.is_empty() { identical(self, old self) } else { not @is_finished() }
    invariant if group.is_empty() {
      every id in 0..@buildings.size {
        @buildings[id].phase == own_phase or Int(@buildings[id].phase) >= at or not @could_start(id)
      }
    }

    if phase != own_phase and @close_first_on(phase) is some(start) { group.push(start) }
  }

  if group.is_empty() and @close_first_on(own_phase) is some(start) { group.push(start) }
  group
}

fn Dispatcher.close_first_on(edit self, phase: Phase) -> Start? {
  proved require not @was_stopped and not @has_unexpected_surge() and not @is_named_due()
  claim @has_only_cleared(old self) and not @is_named_due()
  claim if result is none { identical(self, old self) } else { not @is_finished() }
  claim if @is_finished() {
    every id in 0..@buildings.size { @buildings[id].phase != phase or not @could_start(id) }
  }

  forecast = @board.forecast()
  chosen = try @queue.first_where(id => {
    @is_waiting(id) and @buildings[id].phase == phase and @obstacle(forecast, id) is none
  })

  // One that waits only for the first of its kind keeps its place.
  if @awaits_first_of_kind(chosen) { none } else { @try_close(chosen) }
}

fn Dispatcher.try_close(edit self, id: Size) -> Start? {
  proved require not @was_stopped and not @has_unexpected_surge()
  proved require id < @buildings.size and not @repeats_a_guess(id)
  proved require not @is_named_due() or (@named == id and @is_finished())
  proved require @named == id or @passes_nobody(id)
  claim @has_only_cleared(old self)
  claim (old self).is_named_due() or not @is_named_due()
  claim every other, circuit in @board.circuits {
    other == id or circuit == (old @board.circuits)[other]
  }

  claim every other in 0..@buildings.size {
    (old self).could_start(other) or not @could_start(other)
  }

  claim (result is none) == not (old self).could_start(id)
  claim if result is none { identical(self, old self) } else { not @is_finished() }

  surge = try Amps.of(@estimate(id))  // A larger one is above any phase's limit.
  if not @board.try_close(id, surge) { return none }
  Start { name: @buildings[id].name, phase: @buildings[id].phase, surge }
}

fn Dispatcher.is_waiting(self, id: Size) -> Bool { @board.circuits[id].stage is :waiting }

// The first building of a kind starts without the others, so that a wrong guess is made only once.
fn Dispatcher.awaits_first_of_kind(self, id: Size) -> Bool {
  kind = @buildings[id].kind
  not @surges.has_measured(kind) and @queue.any(other => {
    @board.circuits[other].stage.is_busy and @buildings[other].kind == kind
  })
}
