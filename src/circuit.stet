// What's known about one building's switch and meter, and how much it counts for.
import ./block { Amps, Phase }

pub const max_attempts = 3

// A busy stage is one that news will soon change.
pub table Stage | is_busy: Bool {
  waiting       | false  // The switch is known to be open.
  closing       | true   // It's being told to close.
  silent        | true   // It didn't answer, and is being checked.
  starting      | true   // It's closed, and the meter hasn't settled yet.
  on            | false  // The meter has settled.
  unmetered     | false  // It's closed, but the meter never settled.
  opening       | true   // It drew more than there's room for, and is being told to open.
  unreachable   | false  // It never answered, so it may be open or closed.
  given_up      | false  // It's still open after the last attempt.
}

pub type News = found_closed | found_open | no_answer | peaked(Amps) | settled(Amps) | never_settled

// A switch's news only comes while it's being asked, and a meter's while it's being watched.
pub fn News.can_come_at(self, stage: Stage) -> Bool {
  match self {
    :found_closed | :found_open | :no_answer => stage is :closing | :silent | :opening
    :peaked(_) | :settled(_) | :never_settled => stage is :starting
  }
}

// `predicted`, `peak` and `steady` are about the latest attempt to close the switch.
pub data Circuit {
  phase: Phase,
  stage: Stage = :waiting,
  attempts: Int = 0,
  predicted: Amps = 0,
  peak: Amps = 0,
  steady: Amps = 0,
}

// The most that the building may be drawing.
pub fn Circuit.most(self) -> Amps {
  claim if @stage is not :waiting | :given_up | :on { result >= @predicted and result >= @peak }
  claim if @stage is :on { result == @steady }
  claim if @stage is :waiting | :given_up { result == 0 }
  claim result <= max(@steady, max(@predicted, @peak))

  match @stage {
    :waiting | :given_up => 0
    :on => @steady
    :closing | :silent | :starting | :unmetered | :opening | :unreachable => max(@predicted, @peak)
  }
}

// What the building can be relied on to draw.
pub fn Circuit.least(self) -> Amps {
  claim result <= @most()
  claim result == 0 or @stage is :on
  claim if @stage is :on { result == @steady }

  if @stage is :on { @steady } else { 0 }
}

pub fn Circuit.told_to_close(self, surge: Amps) -> Circuit {
  Circuit { phase: @phase, stage: :closing, attempts: @attempts + 1, predicted: surge }
}

pub fn Circuit.after(self, news: News) -> Circuit {
  require news.can_come_at(@stage)
  claim never panics

  // A load stops counting in full only if its switch is found open, or its meter has settled.
  claim result.most() >= @most()
    or news is :found_open
    or (@stage is :starting and news is :settled(_))

  // Silence never passes for an answer, either way.
  claim if news is :no_answer {
    result.stage is :silent | :unreachable and result.most() == @most() and result.least() == 0
  }

  claim if result.stage is :waiting | :given_up { news is :found_open }
  claim if result.stage is :starting | :on | :unmetered {
    @stage is :starting or news is :found_closed
  }

  // An answer is believed, and a settled building counts for exactly the reading that settled it.
  claim if news is :found_open { result.stage is :waiting | :given_up }
  claim if news is :found_closed { result.stage is :starting | :unmetered }
  claim (result.stage is :on) == (news is :settled(_))
  claim if news is :settled(amps) { result.most() == amps and result.least() == amps }

  // The peak is the highest reading so far.
  claim result.peak == if news is :peaked(amps) | :settled(amps) { max(@peak, amps) } else { @peak }

  claim if result.stage is :given_up { @attempts >= 3 }
  claim if result.stage is :waiting { @attempts < 3 }
  claim result.stage is not :closing | :opening and result.phase == @phase
  claim result.predicted == @predicted and result.attempts == @attempts

  match (@stage, news) {
    (:closing | :silent, :found_closed) => Circuit { ..self, stage: :starting }
    (:closing | :silent | :opening, :found_open) => Circuit {
      ..self,
      stage: if @attempts < max_attempts { :waiting } else { :given_up },
    }
    (:closing, :no_answer) => Circuit { ..self, stage: :silent }
    (:silent | :opening, :no_answer) => Circuit { ..self, stage: :unreachable }
    (:starting, :peaked(amps)) => Circuit { ..self, peak: max(@peak, amps) }
    (:starting, :settled(amps)) => Circuit {
      ..self,
      stage: :on,
      steady: amps,
      peak: max(@peak, amps),
    }
    (:starting, :never_settled) | (:opening, :found_closed) => Circuit { ..self, stage: :unmetered }
    else => panic("the news doesn't fit the circuit's stage")
  }
}
