// The link to each building's remote switch and meter. Any call may be lost, late or unanswered.
import ./block { Amps }

pub type Order = close | open | check
pub type Position = open | closed

// `peak` is the most that was drawn since the switch closed, so polling can't miss a surge.
pub data Reading { amps: Amps, peak: Amps }

// A switch ignores an order whose `serial` is below one that it has already seen. Otherwise an
// order that was held up could close a switch after a check had found it open.
pub port Switches {
  send(id: Size, order: Order, serial: Int) within 2s -> Position
  read_meter(id: Size) within 2s -> Reading
}
