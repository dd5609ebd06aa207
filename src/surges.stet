// Revises the listed surges by what the meters have shown for each kind of building.
import ./block { Amps, Building }

// One gentle start may only mean that nobody was home, so an estimate falls slowly.
const max_fall = 5

// A surge as a percentage of the listed one. The largest is a listed 1 A that drew 1,000,000 A.
pub type Percent = Int where 0 <= it <= 100_000_000

type Lesson { worst_seen: Percent = 0, expected: Percent = 100 }

pub type Surges { by_kind: Map<Text, Lesson> = Map(), peak_by_name: Map<Text, Amps> = Map() }
  claim every _, lesson in @by_kind {
    lesson.worst_seen <= lesson.expected <= max(100, lesson.worst_seen)
  }

pub fn Surges.new() -> Surges {
  claim every building: Building {
    result.estimate(building) == max(building.surge, building.amps)
  }

  Surges {}
}

pub fn Surges.has_measured(self, kind: Str) -> Bool { @by_kind.has(kind) }

pub fn Surges.percent(self, kind: Str) -> Percent { @lesson(kind).expected }

fn Surges.lesson(self, kind: Str) -> Lesson { @by_kind.get(kind) else Lesson {} }

pub fn Surges.worst_seen(self, kind: Str) -> Percent { @lesson(kind).worst_seen }

pub fn Surges.own_peak(self, name: Str) -> Amps { @peak_by_name.get(name) else 0 }

// No building's peak, and no kind's worst start, is lower than it was `before`.
pub spec fn Surges.remembers(self, before: Surges) -> Bool {
  (every name: Text { @own_peak(name) >= before.own_peak(name) })
    and every kind: Text { @worst_seen(kind) >= before.worst_seen(kind) }
}

// The kind's worst start is at least as bad as this one.
pub spec fn Surges.allows_for(self, building: Building, peak: Amps) -> Bool {
  building.surge * @worst_seen(building.kind) >= 100 * peak
}

// The building's kind is expected to start at least as hard as this, up to double what's listed.
pub spec fn Surges.expects(self, building: Building, peak: Amps) -> Bool {
  building.surge * @percent(building.kind) >= 100 * min(peak, 2 * building.surge)
}

pub fn Surges.estimate(self, building: Building) -> Int {
  claim result >= building.amps and result >= @own_peak(building.name)
  claim result >= building.surge

  // It allows for the worst start that any building of this kind has had.
  claim result * 100 >= building.surge * @lesson(building.kind).worst_seen
  claim if not @has_measured(building.kind) { result >= building.surge }

  // It's no higher than the list and the meters give reason for.
  claim result <= max(building.amps, @own_peak(building.name))
    or (result - 1) * 100 < building.surge * max(100, @worst_seen(building.kind))

  by_kind = (building.surge * @percent(building.kind)).ceil_div(100)
  max(by_kind, max(building.amps, @own_peak(building.name)))
}

pub fn Surges.record_peak(edit self, name: Str, peak: Amps) {
  claim @own_peak(name) == max(peak, (old self).own_peak(name)) and @remembers(old self)

  @peak_by_name[name] = max(@own_peak(name), peak)
}

pub fn Surges.learn(edit self, building: Building, peak: Amps) {
  claim @own_peak(building.name) == max(peak, (old self).own_peak(building.name))
  claim @remembers(old self) and @allows_for(building, peak) and @expects(building, peak)

  // No start is taken for harder than it was, which would leave others off for nothing.
  claim @worst_seen(building.kind) == (old self).worst_seen(building.kind)
    or building.surge * (@worst_seen(building.kind) - 1) < peak * 100

  // A start that reached its listed surge is no reason to expect less of anyone.
  claim if peak >= building.surge {
    @percent(building.kind) >= max(100, (old self).percent(building.kind))
  }

  claim @percent(building.kind) >= (old self).percent(building.kind) - 5
  claim every kind: Text {
    kind == building.kind or @lesson(kind) == (old self).lesson(kind)
  }

  @record_peak(building.name, peak)
  before = @lesson(building.kind)
  worst_seen = max(before.worst_seen, share_of(building, peak))
  @by_kind[building.kind] = Lesson {
    worst_seen,
    expected: max(worst_seen, before.expected - max_fall),
  }
}

// What it settles at makes no difference, since all of its kind may have outgrown the list.
fn share_of(building: Building, peak: Amps) -> Percent { (peak * 100).ceil_div(building.surge) }
