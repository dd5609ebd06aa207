// Carries out the dispatcher's decisions. Each building has a task of its own, so that starts
// overlap and a silent switch keeps only its own task waiting.
import io
import tasks
import ./block { Amps, Building, PositiveAmps }
import ./circuit { News, Stage }
import ./dispatcher { Dispatcher, Event }
import ./logbook { Logbook }
import ./pace { Pace }
import ./progress
import ./supply { Limits }
import ./switches { Order, Switches }

const max_follow_ups = 4
const follow_up_interval = 1s
const max_readings = 20
const reading_interval = 500ms
const steady_readings = 3  // This many equal readings in a row mean that a meter has settled.

// Woken when a group is chosen, or the run is finished.
const decided = tasks.Notify.new()

// Each of these operations runs to its end alone, so no two buildings can be given the same room.
shared port Desk = Dispatcher { begin, hear, stop, stage_of, is_finished, snapshot }

// Reconnects all the buildings that it can, and returns how things stand at the end. A cancel
// doesn't interrupt the buildings' tasks, which would leave switches in unknown positions.
pub fn restore(
  buildings: [Building],
  limits: Limits,
  pace: Pace,
  logged: Logbook = Logbook.new(),
  named: Size? = none,
) -> Dispatcher {
  // Nothing else brings news, so `attend`'s claims cover all of it.
  claim never uses Desk.hear except [attend]

  with Desk = Dispatcher.new(buildings, limits, logged, named) {
    announce(Desk.begin(), pace)
    tasks.cancel_when(
      () => tasks.uncanceled(forever, () => {
        tasks.each_index(buildings.size, id => attend(Size(id), pace))
      }),
      () => stop_when_canceled(pace),
    )

    Desk.snapshot()
  }
}

fn stop_when_canceled(pace: Pace) {
  _ = tasks.sleep(forever)
  announce(Desk.stop(), pace)
}

// A call that timed out, or broke in any other way, is never taken for an answer.
spec fn is_true(news: News) -> Bool {
  match news {
    :found_open => last Switches.send returned :ok(:open)
    :found_closed => last Switches.send returned :ok(:closed)
    :peaked(amps) => last Switches.read_meter returned :ok(reading) and reading.peak == amps
    :settled(amps) => last Switches.read_meter returned :ok(reading)
      and reading.amps == amps
      and last Link.watch_meter returned :settled(amps)
    :no_answer | :never_settled => true  // These leave the building counted in full.
  }
}

fn attend(id: Size, pace: Pace) {
  // A switch is told to close only while the board has room set aside for it.
  claim before Switches.send(target, order, _) {
    target == id and (order is not :close or last Desk.stage_of(id) returned :closing)
  }

  // It's only told to open a building that the board has shed.
  claim before Switches.send(_, order, _) {
    order is not :open or last Desk.stage_of(id) returned :opening
  }

  // Serials rise, so an order that was held up can't undo what a later one found.
  claim before Switches.send(_, _, serial) { serial == Switches.send.calls.size + 1 }
  claim before Switches.read_meter(target) { target == id }
  claim never uses Switches.read_meter except [Link.watch_meter]

  // The dispatcher hears only what this building's switch and meter last said.
  claim before Desk.hear(target, news) { target == id and is_true(news) }
  claim before Desk.hear(_, news) {
    last Desk.stage_of(id) returned stage and news.can_come_at(stage)
  }

  var link = Link { id, pace }
  while decided.wait_until(forever, () => Desk.stage_of(id) != :waiting or Desk.is_finished()) {
    news = match Desk.stage_of(id) {
      :closing => link.send(:close)
      :silent => link.insist(:check)
      :opening => link.open()
      :starting => link.watch_meter()
      :waiting | :on | :unmetered | :unreachable | :given_up => return
    }

    link.report(news)
  }
}

fn announce(events: [Event], pace: Pace) {
  for event in events {
    if progress.is_notable(event) { io.print_error(progress.line(pace.elapsed(), event)) }
  }

  if events.any(event => event is :closing(_)) or Desk.is_finished() { decided.wake_all() }
}

// One task's connection to its building.
type Link { id: Size, pace: Pace, serial: Int = 0 }

fn Link.report(self, news: News) { announce(Desk.hear(@id, news), @pace) }

fn Link.send(edit self, order: Order) -> News {
  claim (result is :no_answer) == not Switches.send returned :ok(_)

  @serial += 1
  match Switches.send(@id, order, @serial) {
    :ok(:open) => :found_open
    :ok(:closed) => :found_closed
    :timed_out | :canceled | :malformed | :cut_short(_) => :no_answer
  }
}

fn Link.open(edit self) -> News {
  claim (result is :no_answer) == not Switches.send returned :ok(_)

  news = @send(:open)
  if news is :no_answer { @insist(:open) } else { news }
}

// Follows up an order that got no answer, until the switch gives one.
fn Link.insist(edit self, order: Order) -> News {
  claim (result is :no_answer) == not Switches.send returned :ok(_)

  for _ in 0..max_follow_ups {
    if not @pace.wait(follow_up_interval) { break }
    news = @send(order)
    if news is not :no_answer { return news }
  }

  :no_answer
}

// Every peak that the meter has shown is covered by one that the dispatcher has heard.
spec fn are_peaks_reported() -> Bool {
  every amps: PositiveAmps {
    not (any Switches.read_meter(_) returned :ok(reading) { reading.peak >= amps })
      or any Desk.hear(_, news) returned _ { news is :peaked(heard) and heard >= amps }
  }
}

// The meter answered each of the last `count` calls, and showed `amps` every time.
spec fn has_held(amps: Amps, count: Int) -> Bool {
  calls = Switches.read_meter.calls
  calls.size >= count and every at in calls.size - count..calls.size {
    calls[at].result is some(:ok(reading)) and reading.amps == amps
  }
}

// Each new peak is reported at once, since it may be more than the board has allowed for.
fn Link.watch_meter(self) -> News {
  claim are_peaks_reported()
  claim if result is :settled(amps) { has_held(amps, 3) }

  var peak: Amps = 0, recent = List<Amps>()
  for _ in 0..max_readings {
    invariant if recent.last() is some(amps) { has_held(amps, recent.size) }

    invariant peak == 0 or any Desk.hear(_, news) returned _ { news == :peaked(peak) }

    if Switches.read_meter(@id) is :ok(reading) {
      if reading.peak > peak {
        peak = reading.peak
        @report(:peaked(peak))
      }

      if recent.last() != reading.amps { recent.clear() }
      recent.push(reading.amps)
      if recent.size == steady_readings { return :settled(reading.amps) }
    } else {
      recent.clear()  // The reading that was missed may have been different.
    }

    if not @pace.wait(reading_interval) { break }
  }

  :never_settled
}
