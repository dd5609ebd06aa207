// What each building is expected to surge at, going by the list, the logbook and the meters.
part of dispatcher

// Two buildings of this kind have each shown a peak of more than twice their listed surge.
spec fn Dispatcher.has_two_outliers(self, kind: Str) -> Bool {
  any first in @buildings {
    first.kind == kind and @surges.is_outlier(first) and any second in @buildings {
      second.kind == kind and @surges.is_outlier(second) and second.name != first.name
    }
  }
}

pub fn Dispatcher.estimate(self, id: Size) -> Int {
  require id < @buildings.size
  claim never panics
  claim result == max(@floors[id], @surges.estimate(@buildings[id]))
  claim result >= @surges.own_peak(@buildings[id].name)
  claim result >= @logged.peak(@buildings[id].name)

  // One building alone never takes another's estimate above twice its listed surge.
  claim result <= 2 * @buildings[id].surge
    or result == @surges.own_peak(@buildings[id].name)
    or result == @logged.peak(@buildings[id].name)
    or @has_two_outliers(@buildings[id].kind)
    or (@logged.peak(@buildings[id].name) == 0
      and surges.has_two_logged_outliers(@buildings, @logged, @buildings[id].kind))

  from_meters = @surges.estimate(@buildings[id])
  prove from_meters <= 2 * @buildings[id].surge
    or from_meters == @surges.own_peak(@buildings[id].name)
    or @has_two_outliers(@buildings[id].kind)

  max(@floors[id], from_meters)
}

// The most that the building's meter has shown in this run, over all of its starts.
pub fn Dispatcher.highest_peak(self, id: Size) -> Amps { @surges.own_peak(@buildings[id].name) }

fn Dispatcher.learn_from(edit self, id: Size) -> List<Event> {
  require id < @buildings.size
  claim identical(self, Dispatcher { ..old self, surges: @surges })
  claim @surges.remembers(old @surges)
  claim @surges.expects(@buildings[id], @board.circuits[id].peak)
  claim @surges.own_peak(@buildings[id].name)
    == max(@board.circuits[id].peak, (old @surges).own_peak(@buildings[id].name))
  claim every name: Text {
    name == @buildings[id].name or @surges.own_peak(name) == (old @surges).own_peak(name)
  }

  building = @buildings[id]
  peak = @board.circuits[id].peak
  if peak == 0 { return [] }  // The meter showed nothing.

  before = @surges.percent(building.kind)
  @surges.learn(building, peak)
  after = @surges.percent(building.kind)
  if after == before { [] } else { [:revised(building.shown_kind, after)] }
}
