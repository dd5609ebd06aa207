// Looks ahead to see whether a building would come to fit. It supposes that each start surges as
// estimated, and settles at its listed amps.
import ./block { Amps, Phase }
import ./supply { Forecast, Limits }

pub data Candidate { phase: Phase, amps: Amps, estimate: Int, kind: Str }

// How things would stand once nothing is under way. Those waiting are in the order of the queue.
pub data Outlook {
  limits: Limits,
  forecast: Forecast,
  waiting: List<Candidate>,
  kinds_under_way: List<Str>,  // These will have been measured by then.
}

// The most room that this phase would come to have, which a surge needs for a way in. The other
// phases' buildings settle one by one, each time the first that fits. They never take room from
// this phase, so it's widest at the end.
pub fn Outlook.widest_room(self, phase: Phase) -> Int {
  var forecast = @forecast, others = @waiting.filter(each => each.phase != phase)
  loop {
    room = @limits.room(forecast)
    at = others.find_where(each => each.estimate <= room.on(each.phase)) else return room.on(phase)
    next = others.remove(at)
    forecast = forecast.with_settled(next.phase, next.amps)
  }
}

// Whether a surge would come to fit on this phase, if others went ahead of it a group at a time.
// This has to choose each group just as `Dispatcher.close_ahead_of` will.
pub fn Outlook.brings_on(self, phase: Phase, surge: Int, is_measured: fn(Str) -> Bool) -> Bool {
  own_last = Phase.all.filter(other => other != phase) + [phase]
  var queues = own_last.map(other => @waiting.filter(each => each.phase == other))
  var forecast = @forecast, started_kinds = Set.of(@kinds_under_way), group = List<Candidate>()
  loop {
    room = @limits.room(forecast)
    if surge <= room.on(phase) { return true }

    for turn, other in own_last {
      if other == phase and not group.is_empty() { break }
      at = queues[turn].find_where(each => each.estimate <= room.on(other)) else continue
      kind = queues[turn][at].kind
      awaits_first_of_kind = group.any(each => each.kind == kind)
        and not started_kinds.has(kind)
        and not is_measured(kind)
      if not awaits_first_of_kind { group.push(queues[turn].remove(at)) }
    }

    if group.is_empty() { return false }
    while group.pop() is some(next) {
      forecast = forecast.with_settled(next.phase, next.amps)
      _ = started_kinds.add(next.kind)
    }
  }
}
