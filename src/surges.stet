// Revises the listed surges by what the meters have shown for each kind of building.
import ./block { Amps, Building }
import ./logbook { Logbook }

// One meter can't tell an odd building from a mislisted kind, so it takes two to go above this.
const max_from_one = 200

// A surge as a percentage of the listed one. The largest is a listed 1 A that drew 1,000,000 A.
pub type Percent = Int where 0 <= it <= 100_000_000

// Each building's worst start, and the percentage that's expected of their kind as a result.
type Lesson { share_by_name: Map<Text, Percent> = Map(), percent: Percent = 100 }
  // That's the greatest of 100, the worst share up to 200, and the second-worst share.
  claim @percent >= 100
  claim every name: Text { @percent >= min(@share(name), 200) }
  claim every first: Text {
    every second: Text {
      first == second or @percent >= min(@share(first), @share(second))
    }
  }
  claim @percent == 100 or any first: Text {
    @share(first) >= @percent
      and (@percent <= 200 or any second: Text { second != first and @share(second) >= @percent })
  }

fn Lesson.share(self, name: Str) -> Percent { @share_by_name.get(name) else 0 }

fn Lesson.add(edit self, name: Str, share: Percent) {
  claim @share(name) == max(share, (old self).share(name))
  claim every other: Text { other == name or @share(other) == (old self).share(other) }

  cap = max(max_from_one, @worst_share_except(name))
  @share_by_name[name] = max(@share(name), share)
  @percent = max(@percent, min(share, cap))
}

fn Lesson.worst_share_except(self, name: Str) -> Percent {
  claim every other: Text { other == name or @share(other) <= result }
  claim result == 0 or any other: Text { other != name and @share(other) == result }

  var worst: Percent = 0
  for other, share in @share_by_name {
    invariant worst == 0 or any seen: Text { seen != name and @share(seen) == worst }

    if other != name { worst = max(worst, share) }
  }

  worst
}

pub type Surges { by_kind: Map<Text, Lesson> = Map(), peak_by_name: Map<Text, Amps> = Map() }

pub fn Surges.new() -> Surges {
  claim every building: Building { result.estimate(building) == building.surge }

  Surges {}
}

pub fn Surges.has_measured(self, kind: Str) -> Bool { @by_kind.has(kind) }

pub fn Surges.measured_kinds(self) -> Set<Str> {
  claim every kind: Str { result.has(kind) == @has_measured(kind) }

  var kinds = Set<Str>()
  for kind, _ in @by_kind { _ = kinds.add(kind) }
  kinds
}

pub fn Surges.percent(self, kind: Str) -> Percent { @by_kind.get(kind)?.percent else 100 }

pub fn Surges.own_peak(self, name: Str) -> Amps { @peak_by_name.get(name) else 0 }

// No building's peak or share, and no kind's percentage, is lower than it was `before`.
pub spec fn Surges.remembers(self, before: Surges) -> Bool {
  (every name: Text { @own_peak(name) >= before.own_peak(name) })
    and (every kind: Text { @percent(kind) >= before.percent(kind) })
    and every kind: Text {
      every name: Text { @share(kind, name) >= before.share(kind, name) }
    }
}

// This start counts in full toward the building's share, and by itself toward its kind's
// percentage, up to double what's listed.
pub spec fn Surges.expects(self, building: Building, peak: Amps) -> Bool {
  building.surge * @share(building.kind, building.name) >= 100 * peak
    and building.surge * @percent(building.kind) >= 100 * min(peak, 2 * building.surge)
}

pub spec fn Surges.share(self, kind: Str, name: Str) -> Int {
  if @by_kind.get(kind) is some(lesson) { lesson.share(name) } else { 0 }
}

// Every share is that of a peak which one of these buildings has shown.
pub spec fn Surges.is_backed_by(self, buildings: [Building]) -> Bool {
  every kind: Text {
    every name: Text {
      @share(kind, name) == 0 or any building in buildings {
        building.kind == kind
          and building.name == name
          and building.surge * (@share(kind, name) - 1) < 100 * @own_peak(name)
      }
    }
  }
}

pub spec fn Surges.is_outlier(self, building: Building) -> Bool {
  @own_peak(building.name) > 2 * building.surge
}

pub fn Surges.estimate(self, building: Building) -> Int {
  claim result >= building.surge and result >= @own_peak(building.name)
  claim result * 100 >= building.surge * @percent(building.kind)

  // It's no higher than the list and the meters give reason for.
  claim result == @own_peak(building.name)
    or (result - 1) * 100 < building.surge * @percent(building.kind)

  max((building.surge * @percent(building.kind)).ceil_div(100), @own_peak(building.name))
}

pub fn Surges.record_peak(edit self, name: Str, peak: Amps) {
  claim @own_peak(name) == max(peak, (old self).own_peak(name)) and @remembers(old self)

  @peak_by_name[name] = max(@own_peak(name), peak)
}

pub fn Surges.learn(edit self, building: Building, peak: Amps) {
  claim @own_peak(building.name) == max(peak, (old self).own_peak(building.name))
  claim @remembers(old self) and @expects(building, peak)

  // No start is taken for harder than it was, which would leave others off for nothing.
  claim @percent(building.kind) == (old self).percent(building.kind)
    or building.surge * (@percent(building.kind) - 1) < peak * 100

  claim every kind: Text {
    kind == building.kind or @by_kind.get(kind) == (old @by_kind).get(kind)
  }

  @record_peak(building.name, peak)
  @by_kind.get_or_insert(building.kind, Lesson {}).add(building.name, share_of(building, peak))
}

// Two buildings of this kind each have a logged peak of more than twice their listed surge.
pub spec fn has_two_logged_outliers(buildings: [Building], logged: Logbook, kind: Str) -> Bool {
  any first in buildings {
    first.kind == kind and logged.peak(first.name) > 2 * first.surge and any second in buildings {
      second.kind == kind
        and logged.peak(second.name) > 2 * second.surge
        and second.name != first.name
    }
  }
}

// A building's own record is its floor, whatever others have done. Without one, it takes two odd
// buildings to more than double its listed surge.
pub spec fn are_floors(floors: [Int], buildings: [Building], logged: Logbook) -> Bool {
  floors.size == buildings.size and every id, building in buildings {
    if logged.peak(building.name) > 0 {
      floors[id] == logged.peak(building.name)
    } else {
      floors[id] >= building.surge
        and (floors[id] <= 2 * building.surge
          or has_two_logged_outliers(buildings, logged, building.kind))
    }
  }
}

// The floor that the logbook puts under each building's estimate. Only one that has no logged peak
// of its own goes by its kind's.
pub fn floors(buildings: [Building], logged: Logbook) -> List<Int> {
  claim are_floors(result, buildings, logged)

  var past = Surges.new()
  for building in buildings {
    invariant past.is_backed_by(buildings)
    invariant every name: Text { past.own_peak(name) <= logged.peak(name) }

    peak = logged.peak(building.name)
    if peak > 0 { past.learn(building, peak) }
  }

  buildings.map(building => {
    peak = logged.peak(building.name)
    if peak > 0 { Int(peak) } else { past.estimate(building) }
  })
}

// What it settles at makes no difference, since all of its kind may have outgrown the list.
fn share_of(building: Building, peak: Amps) -> Percent { (peak * 100).ceil_div(building.surge) }
