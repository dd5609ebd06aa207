// Revises the listed surges by what the meters have shown for each kind of building.
import ./block { Amps, Building }

// One gentle start may only mean that nobody was home, so an estimate falls slowly.
const max_fall = 5

// A surge as a percentage of the listed one. The largest is a listed 1 A that drew 1,000,000 A.
pub type Percent = Int where 0 <= it <= 100_000_000

type Lesson { worst_seen: Percent = 0, expected: Percent = 100 }

pub type Surges { by_kind: Map<Text, Lesson> = Map(), peak_by_name: Map<Text, Amps> = Map() }
  claim every _, lesson in @by_kind { lesson.expected >= lesson.worst_seen }

pub fn Surges.new() -> Surges { Surges {} }

pub fn Surges.has_measured(self, kind: Str) -> Bool { @by_kind.has(kind) }

pub fn Surges.percent(self, kind: Str) -> Percent { @lesson(kind).expected }

fn Surges.lesson(self, kind: Str) -> Lesson { @by_kind.get(kind) else Lesson {} }

fn Surges.own_peak(self, name: Str) -> Amps { @peak_by_name.get(name) else 0 }

pub fn Surges.estimate(self, building: Building) -> Int {
  claim result >= building.amps and result >= @own_peak(building.name)

  // It allows for the worst start that any building of this kind has had.
  claim result * 100 >= building.surge * @lesson(building.kind).worst_seen

  by_kind = (building.surge * @percent(building.kind)).ceil_div(100)
  max(by_kind, max(building.amps, @own_peak(building.name)))
}

pub fn Surges.learn(edit self, building: Building, peak: Amps, steady: Amps) {
  claim @own_peak(building.name) >= peak
  claim every name: Text { @own_peak(name) >= (old self).own_peak(name) }
  claim if steady <= building.amps {
    building.surge * @lesson(building.kind).worst_seen >= peak * 100
  }

  claim every kind: Text {
    @lesson(kind).worst_seen >= (old self).lesson(kind).worst_seen
  }

  @peak_by_name[building.name] = max(@own_peak(building.name), peak)
  before = @lesson(building.kind)
  worst_seen = max(before.worst_seen, percent_seen(building, peak, steady))
  @by_kind[building.kind] = Lesson {
    worst_seen,
    expected: max(worst_seen, before.expected - max_fall),
  }
}

// A building that settles above its listing is bigger than listed, which says nothing about the
// others of its kind. So its peak is first scaled down to its listed size.
fn percent_seen(building: Building, peak: Amps, steady: Amps) -> Percent {
  scaled = if steady > building.amps { (peak * building.amps).ceil_div(steady) } else { peak }
  (scaled * 100).ceil_div(building.surge)
}
