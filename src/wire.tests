// A fake link to the switches, for tests that choose what's lost or delayed.
import sim
import ./block { Amps, Block }
import ./dispatcher { Dispatcher }
import ./pace { Pace }
import ./street { Street }
import ./switches { Order, Switches }

// What becomes of a call. An order that's held up lands after the switch's next answer, and one
// that's stranded lands after the run.
pub type Fate = arrives | lost | unanswered | held_up | stranded
pub type Fates = List<Fate> where it.size <= 8

data Delayed { id: Size, order: Order, serial: Int, fate: Fate }

// A call to a building's switch, or with no order, to its meter.
pub data Call { id: Size, order: Order? }

// A street behind a link whose calls meet the fates that they're given, last first. After that
// they arrive, unless `simulate` says otherwise.
pub shared type Wire {
  pub readonly street: Street,
  pace: Pace,
  order_fates: List<Fates>,
  reading_fates: List<Fates>,
  delayed: List<Delayed> = [],
  pub readonly peaks_shown: Map<Int, Amps> = Map(),
  pub readonly last_close_at: Duration = 0s,
  pub readonly calls: List<Call> = [],
}

// The fates are in the order of the block's buildings.
pub fn Wire.new(listed: Block, order_fates: [Fates] = [], reading_fates: [Fates] = []) -> Wire {
  Wire { street: Street.new(listed.realities), pace: Pace.new(1), order_fates, reading_fates }
}

fn next_fate(edit fates: List<Fates>, id: Size) -> Fate {
  if id < fates.size { fates[id].pop() else :arrives } else { :arrives }
}

fn Wire.land(edit self, is_due: fn(Delayed) -> Bool) {
  for late in @delayed.filter(is_due) {
    _ = @street.deliver(late.id, late.order, late.serial, @pace.elapsed())
  }

  @delayed.retain(late => not is_due(late))
}

// A call that's delayed this long times out. A fake that said `:timed_out` would be asked again.
const beyond_patience_ms = 3000

pub Wire is Switches {
  fn send(edit self, id: Size, order: Order, serial: Int) -> Switches.send {
    @calls.push(Call { id, order })
    if order is :close { @last_close_at = @pace.elapsed() }
    fate = if sim.should_fail("order", "stranded") {
      :stranded
    } else {
      next_fate(edit @order_fates, id)
    }

    if fate is :held_up | :stranded { @delayed.push(Delayed { id, order, serial, fate }) }
    answer = if fate is :arrives | :unanswered {
      @street.deliver(id, order, serial, @pace.elapsed())
    } else {
      none
    }

    if fate is :arrives and answer is some(position) {
      @land(late => late.id == id and late.fate is :held_up)
      return :ok(position)
    }

    Sim.delay(beyond_patience_ms)
    :malformed
  }

  fn read_meter(edit self, id: Size) -> Switches.read_meter {
    @calls.push(Call { id, order: none })
    fate = next_fate(edit @reading_fates, id)
    answer = if fate is :lost { none } else { @street.read_meter(id, @pace.elapsed()) }
    if fate is :arrives and answer is some(reading) {
      @peaks_shown[id] = reading.peak
      return :ok(reading)
    }

    Sim.delay(beyond_patience_ms)
    :malformed
  }
}

// Lets every delayed order land, and then compares what the dispatcher believes with the street.
pub fn Wire.expect_beliefs_true(edit self, outcome: Dispatcher, listed: Block) {
  @land(_ => true)
  for id, each in outcome.board.circuits {
    position = @street.position(id)
    match each.stage {
      :on => expect position == :closed and each.most() == listed.realities[id].amps
      :unmetered => expect position == :closed and each.most() >= each.predicted
      :waiting | :given_up => expect position == :open
      :unreachable => expect each.most() >= each.predicted and each.least() == 0
      :closing | :silent | :starting | :opening => panic("the run ended with work in progress")
    }
  }
}

// Any call but an order to close is part of an attempt that's under way. So the link may pass to
// the named building, or from it to another, only with an order to close.
pub fn Wire.expect_attempts_alone(self, named: Size) {
  for at in 1..@calls.size {
    (earlier, later) = (@calls[at - 1], @calls[at])
    if (earlier.id == named) != (later.id == named) { expect later.order == :close }
  }
}
