// Looks ahead to see whether a building that doesn't fit is worth waiting for.
part of dispatcher

// How things stand for a building that's waiting.
type Prospect =
  | fits               // There's room for it now.
  | worth_waiting_for  // There may be room later, so it holds up its phase.
  | no_way_in          // It needs load on both other phases, which wouldn't come.
  | hopeless           // No order of starts could make room for it.

// What can be foreseen from the board as it stands. Each search makes its own, and closes no
// switch, so what it has worked out can't go stale.
type Prospects {
  run: read Dispatcher,
  lasting: Loads,

  // These are slow to work out on a long list, so that's done once, and only if they're needed.
  room_now: Loads? = none,
  widest_room_by_phase: Map<Phase, Int> = Map(),
}
  claim @run.carries(@lasting)
  claim if @room_now is some(room) { @run.board.has_just_this_room(room) }

// The board counts at least these loads.
spec fn Dispatcher.carries(self, loads: Loads) -> Bool {
  every phase: Phase { loads.on(phase) <= board.most_on(@board.circuits, phase) }
}

fn Prospects.new(run: Dispatcher, lasting: Loads) -> Prospects {
  proved require run.carries(lasting)
  claim identical(result.run, run)

  Prospects { run, lasting }
}

fn Prospects.of(edit self, phase: Phase, surge: Int) -> Prospect {
  proved require surge > 0
  claim (result is :fits) == @run.board.has_room(phase, surge)
  claim identical(@run, old @run)

  if @is_hopeless(phase, surge) { return :hopeless }

  room = @room_now else @run.board.room()
  @room_now = room
  if surge <= room.on(phase) { return :fits }

  if surge <= @run.board.limits.imbalance or @has_way_in(phase, surge) {
    :worth_waiting_for
  } else {
    :no_way_in
  }
}

fn Prospects.has_way_in(edit self, phase: Phase, surge: Int) -> Bool {
  surge <= @widest_room_by_phase.get_or_insert_by(phase, () => @run.outlook().widest_room(phase))
}

// Whether the named building's surge would come to fit, if others went ahead of it.
fn Prospects.can_be_brought_on(self, phase: Phase, surge: Int) -> Bool {
  not @is_hopeless(phase, surge)
    and @run.outlook().brings_on(phase, surge, @run.kinds_measured_by_then())
}

fn Prospects.is_hopeless(self, phase: Phase, surge: Int) -> Bool {
  // It never rules out a building that fits now.
  claim if @run.board.has_room(phase, surge) { not result }

  limits = @run.board.limits
  if @lasting.on(phase) + surge > limits.per_phase { return true }

  // This is no rule, and only saves time: looking ahead would never find that much room.
  surge > limits.most_room()
}

// The loads that no news will take away.
fn Dispatcher.lasting_loads(self) -> Loads {
  claim @carries(result)
  claim if @is_finished() {
    every phase: Phase { result.on(phase) == board.most_on(@board.circuits, phase) }
  }

  var loads = Loads {}
  for each in @board.circuits {
    if not each.stage.is_busy { loads = loads.plus(each.phase, each.most()) }
  }

  loads
}

// The starts under way have settled, and a building that's being opened draws nothing.
fn Dispatcher.outlook(self) -> Outlook {
  claim are_in_order(result.waiting)

  var forecast = Forecast {}
  for id, circuit in @board.circuits {
    phase = circuit.phase
    match circuit.stage {
      :closing | :silent | :starting => forecast = forecast.with_settled(phase, @buildings[id].amps)
      :on => forecast = forecast.with_settled(phase, circuit.steady)
      :unmetered | :unreachable => forecast = forecast.with_start(phase, circuit.most())
      :waiting | :opening | :given_up => {}
    }
  }

  Outlook { limits: @board.limits, forecast, waiting: @candidates() }
}

// The kinds that will have been measured once nothing is under way.
fn Dispatcher.kinds_measured_by_then(self) -> Set<Str> {
  var kinds = @surges.measured_kinds()
  for id, circuit in @board.circuits {
    if circuit.stage.is_busy { _ = kinds.add(@buildings[id].kind) }
  }

  kinds
}
