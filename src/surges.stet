// Revises the listed surges by what the meters have shown for each kind of building.
import ./block { Amps, Building }

// A surge as a percentage of the listed one. The largest is a listed 1 A that drew 1,000,000 A.
pub type Percent = Int where 0 <= it <= 100_000_000

pub type Surges { by_kind: Map<Text, Percent> = Map(), peak_by_name: Map<Text, Amps> = Map() }
  // A gentle start may only mean that nobody was home, so it's no reason to expect less of anyone.
  claim every _, percent in @by_kind { percent >= 100 }

pub fn Surges.new() -> Surges {
  claim every building: Building { result.estimate(building) == building.surge }

  Surges {}
}

pub fn Surges.has_measured(self, kind: Str) -> Bool { @by_kind.has(kind) }

pub fn Surges.percent(self, kind: Str) -> Percent { @by_kind.get(kind) else 100 }

pub fn Surges.own_peak(self, name: Str) -> Amps { @peak_by_name.get(name) else 0 }

// No building's peak, and no kind's percentage, is lower than it was `before`.
pub spec fn Surges.remembers(self, before: Surges) -> Bool {
  (every name: Text { @own_peak(name) >= before.own_peak(name) })
    and every kind: Text { @percent(kind) >= before.percent(kind) }
}

// The building's kind is expected to start at least as hard as this, up to double what's listed.
pub spec fn Surges.expects(self, building: Building, peak: Amps) -> Bool {
  building.surge * @percent(building.kind) >= 100 * min(peak, 2 * building.surge)
}

pub spec fn Surges.is_outlier(self, building: Building) -> Bool {
  @own_peak(building.name) > 2 * building.surge
}

pub fn Surges.estimate(self, building: Building) -> Int {
  claim result >= building.surge and result >= @own_peak(building.name)
  claim result * 100 >= building.surge * @percent(building.kind)

  // It's no higher than the list and the meters give reason for.
  claim result == @own_peak(building.name)
    or (result - 1) * 100 < building.surge * @percent(building.kind)

  max((building.surge * @percent(building.kind)).ceil_div(100), @own_peak(building.name))
}

pub fn Surges.record_peak(edit self, name: Str, peak: Amps) {
  claim @own_peak(name) == max(peak, (old self).own_peak(name)) and @remembers(old self)

  @peak_by_name[name] = max(@own_peak(name), peak)
}

pub fn Surges.learn(edit self, building: Building, peak: Amps) {
  claim @own_peak(building.name) == max(peak, (old self).own_peak(building.name))
  claim @remembers(old self) and @expects(building, peak)

  // No start is taken for harder than it was, which would leave others off for nothing.
  claim @percent(building.kind) == (old self).percent(building.kind)
    or building.surge * (@percent(building.kind) - 1) < peak * 100

  claim every kind: Text {
    kind == building.kind or @by_kind.get(kind) == (old @by_kind).get(kind)
  }

  @record_peak(building.name, peak)
  @by_kind[building.kind] = max(@percent(building.kind), share_of(building, peak))
}

// What it settles at makes no difference, since all of its kind may have outgrown the list.
fn share_of(building: Building, peak: Amps) -> Percent { (peak * 100).ceil_div(building.surge) }
