// Looks ahead to see whether a building would come to fit. It supposes that each start surges as
// estimated, and settles at its listed amps.
import ./block { Amps, Phase }
import ./supply { Forecast, Limits }

pub data Candidate { phase: Phase, amps: Amps, estimate: Int }

// How things would stand once nothing is under way. Those waiting are in the order of the queue.
pub data Outlook { limits: Limits, forecast: Forecast, waiting: List<Candidate> }

// The largest surge that has a way in on this phase. The other phases' buildings settle one by one,
// each time the first that fits. They never take room from this phase, so it's widest at the end.
pub fn Outlook.way_in(self, phase: Phase) -> Int {
  var forecast = @forecast, others = @waiting.filter(each => each.phase != phase)
  loop {
    room = @limits.room(forecast)
    at = others.find_where(each => each.estimate <= room.on(each.phase)) else return room.on(phase)
    next = others.remove(at)
    forecast = forecast.with_settled(next.phase, next.amps)
  }
}
