// Looks ahead to see whether a building would come to fit. It supposes that each start surges as
// estimated, and settles at its listed amps.
import ./block { Phase }
import ./lineup { Candidate, Lineup, are_in_order }
import ./supply { Forecast, Limits }

// How things would stand once nothing is under way. Those waiting are in the order of the queue.
pub data Outlook { limits: Limits, forecast: Forecast, waiting: List<Candidate> }

// The most room that this phase would come to have, so a surge has a way in if it's no larger. The
// other phases' buildings settle one by one, each time the first that fits. They never take room
// from this phase, so it's widest at the end.
pub fn Outlook.widest_room(self, phase: Phase) -> Int {
  var forecast = @forecast, others = @waiting.filter(each => each.phase != phase)
  loop {
    room = @limits.room(forecast)
    at = others.find_where(each => each.estimate <= room.on(each.phase)) else return room.on(phase)
    next = others.remove(at)
    forecast = forecast.with_settled(next.phase, next.building.amps)
  }
}

// Whether a surge would come to fit on this phase, if others went ahead of it a group at a time.
pub fn Outlook.brings_on(
  take self,
  phase: Phase,
  surge: Int,
  take measured_kinds: Set<Str>,
) -> Bool {
  proved require are_in_order(@waiting)

  var forecast = @forecast, lineup = Lineup.new(take @waiting, measured_kinds)
  loop {
    room = @limits.room(forecast)
    if surge <= room.on(phase) { return true }

    group = lineup.take_group(phase, room)
    if group.is_empty() { return false }
    for each in group {
      forecast = forecast.with_settled(each.phase, each.building.amps)
      lineup.count_as_measured(each.building.kind)
    }
  }
}
