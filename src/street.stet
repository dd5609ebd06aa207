// The simulated switches, meters and loads. Times are counted from the start of the run.
import ./block { Amps, Phase, Reality }
import ./supply { Limits, Loads }
import ./switches { Order, Position, Reading }

// A surge fades in equal steps, as one motor after another gets up to speed.
const fade_steps = 8
const step_time = 500ms

type Site {
  reality: Reality,
  closed_at: Duration? = none,
  earlier_changes: List<Change> = [],  // From the times that it was closed before.
  latest_serial: Int = 0,
  orders_sent: Int = 0,
  readings_taken: Int = 0,
}

pub type Street { sites: List<Site> }

pub fn Street.new(realities: [Reality]) -> Street {
  Street { sites: realities.map(reality => Site { reality }) }
}

// Returns the switch's answer, or none if there isn't one.
pub fn Street.deliver(edit self, id: Size, order: Order, serial: Int, now: Duration) -> Position? {
  edit site = @sites[id]
  fault = site.reality.fault
  site.orders_sent += 1
  is_first = site.orders_sent == 1
  if fault == :dead or (fault == :lost_order and is_first) { return none }

  if serial > site.latest_serial {
    site.latest_serial = serial
    match order {
      :close => if site.closed_at is none and fault != :jammed { site.closed_at = now }
      :open => site.open(now)
      :check => {}
    }
  }

  if fault == :mute or (fault == :lost_reply and is_first) { return none }
  @position(id)
}

pub fn Street.position(self, id: Size) -> Position {
  if @sites[id].closed_at is none { :open } else { :closed }
}

fn Site.open(edit self, now: Duration) {
  so_far = @changes().filter(change => change.at <= now)
  cut = Change { at: now, phase: @reality.phase, amps: -so_far.sum(change => change.amps) }
  @earlier_changes = so_far + [cut]
  @closed_at = none
}

pub fn Street.read_meter(edit self, id: Size, now: Duration) -> Reading? {
  edit site = @sites[id]
  if site.reality.fault is some(:dead | :mute | :no_meter) { return none }
  closed_at = site.closed_at else return Reading { amps: 0, peak: 0 }

  site.readings_taken += 1
  drops_out = site.reality.fault == :flicker and site.readings_taken % 2 == 0
  amps = if drops_out { 0 } else { draw(site.reality, (now - closed_at) / step_time) }
  Reading { amps, peak: site.reality.surge }
}

// What a building draws after this many steps. It falls at every step until it has settled.
fn draw(reality: Reality, steps: Int) -> Amps {
  fall = (reality.surge - reality.amps).ceil_div(fade_steps)
  max(reality.amps, reality.surge - fall * min(steps, fade_steps))
}

// The worst that the generator really went through, whatever was predicted.
pub data Strain { peaks: Loads = Loads {}, widest_gap: Int = 0 }

pub fn Strain.is_within(self, limits: Limits) -> Bool {
  @peaks.highest() <= limits.per_phase and @widest_gap <= limits.imbalance
}

data Change { at: Duration, phase: Phase, amps: Int }

// Replays every change in load, including the rest of any surge that's still fading.
pub fn Street.strain(self) -> Strain {
  var loads = Loads {}, strain = Strain {}
  changes = @sites.flat_map(site => site.changes()).sorted_by(change => change.at)
  for simultaneous in changes.chunks_by(change => change.at) {
    for change in simultaneous { loads = loads.plus(change.phase, change.amps) }
    peaks = strain.peaks
    strain = Strain {
      peaks: Loads { a: max(peaks.a, loads.a), b: max(peaks.b, loads.b), c: max(peaks.c, loads.c) },
      widest_gap: max(strain.widest_gap, loads.highest() - loads.lowest()),
    }
  }

  strain
}

fn Site.changes(self) -> List<Change> {
  closed_at = @closed_at else return @earlier_changes
  var changes = copy @earlier_changes, drawn = 0
  for step in 0..=fade_steps {
    amps = draw(@reality, step)
    changes.push(Change {
      at: closed_at + step_time * step,
      phase: @reality.phase,
      amps: amps - drawn,
    })

    drawn = amps
  }

  changes
}
