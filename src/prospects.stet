// Looks ahead to see whether a building that doesn't fit is worth waiting for.
part of dispatcher

fn Dispatcher.can_be_brought_on(self, id: Size) -> Bool {
  proved require id < @buildings.size
  claim if @could_start(id) { result }

  if @obstacle(@board.forecast(), id) is none { return true }
  @could_fit_later(@lasting_loads(), id)
    and @outlook()
      .brings_on(@buildings[id].phase, @estimate(id), kind => @surges.has_measured(kind))
}

// The loads that no news will take away.
fn Dispatcher.lasting_loads(self) -> Loads {
  claim every phase: Phase { result.on(phase) <= board.most_on(@board.circuits, phase) }
  claim if @is_finished() {
    every phase: Phase { result.on(phase) == board.most_on(@board.circuits, phase) }
  }

  var loads = Loads {}
  for each in @board.circuits {
    if not each.stage.is_busy { loads = loads.plus(each.phase, each.most()) }
  }

  loads
}

// At best, a phase starts from a whole imbalance behind the others and peaks a whole one ahead.
fn Dispatcher.could_fit_later(self, lasting: Loads, id: Size) -> Bool {
  // It never rules out a building that fits now.
  claim if @could_start(id)
      and lasting.on(@buildings[id].phase) <= board.most_on(@board.circuits, @buildings[id].phase) {
    result
  }

  surge = @estimate(id)
  lasting.on(@buildings[id].phase) + surge <= @board.limits.per_phase
    and surge <= 2 * @board.limits.imbalance
}

// The largest surge that has a way in, for each phase that's been asked about since the board last
// changed. Looking ahead for each building in turn would be too slow on a long list.
type WaysIn = Map<Phase, Int>

spec fn Dispatcher.fits_no_more_than(self, phase: Phase, widest: Int) -> Bool {
  every surge: Int {
    surge <= 0 or surge <= widest or not @board.has_room(phase, surge)
  }
}

spec fn Dispatcher.are_current(self, ways_in: WaysIn) -> Bool {
  every phase, widest in ways_in { @fits_no_more_than(phase, widest) }
}

// A surge above the allowed imbalance needs load on both other phases, which may never come.
fn Dispatcher.is_worth_waiting_for(self, lasting: Loads, edit ways_in: WaysIn, id: Size) -> Bool {
  proved require id < @buildings.size and @are_current(ways_in)
  claim @are_current(ways_in)

  // It never rules out a building that fits now.
  claim if @could_start(id)
      and lasting.on(@buildings[id].phase) <= board.most_on(@board.circuits, @buildings[id].phase) {
    result
  }

  if not @is_waiting(id) or not @could_fit_later(lasting, id) { return false }
  (phase, surge) = (@buildings[id].phase, @estimate(id))
  surge <= @board.limits.imbalance or surge <= ways_in.get_or_insert_by(phase, () => @way_in(phase))
}

fn Dispatcher.first_worth_waiting_for(self) -> Size? {
  claim if result is some(id) {
    id < @buildings.size
  } else {
    every id in 0..@buildings.size { not @could_start(id) }
  }

  lasting = @lasting_loads()
  var ways_in = WaysIn()
  for place, id in @queue {
    invariant @are_current(ways_in) and every ahead in @queue[..place] { not @could_start(ahead) }

    if @is_worth_waiting_for(lasting, edit ways_in, id) { return id }
  }

  none
}

// A building that fits now has its way in, whatever the outlook.
fn Dispatcher.way_in(self, phase: Phase) -> Int {
  claim @fits_no_more_than(phase, result)

  max(@board.limits.room(@board.forecast()).on(phase), @outlook().way_in(phase))
}

// The starts under way have settled, and a building that's being opened draws nothing.
fn Dispatcher.outlook(self) -> Outlook {
  var forecast = Forecast {}, waiting = List<Candidate>(), kinds_under_way = List<Str>()
  for id in @queue {
    (building, circuit) = (@buildings[id], @board.circuits[id])
    Building { phase, amps, kind, .. } = building
    match circuit.stage {
      :waiting => waiting.push(Candidate { phase, amps, estimate: @estimate(id), kind })
      :closing | :silent | :starting => {
        forecast = forecast.with_settled(phase, amps)
        kinds_under_way.push(kind)
      }
      :on => forecast = forecast.with_settled(phase, circuit.steady)
      :unmetered | :unreachable => forecast = forecast.with_start(phase, circuit.most())
      :opening | :given_up => {}
    }
  }

  Outlook { limits: @board.limits, forecast, waiting, kinds_under_way }
}
