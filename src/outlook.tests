import ./block { Building }
import ./supply { Loads }

// A 35 A surge on A needs 25 A on both B and C. The mill gives C that, but it only fits once B has
// caught up, and only if the small home hasn't started on C before then.
const mill_street: List<Building> = [
  Building { name: "large home", phase: :b, amps: 25, surge: 25, kind: "homes" },
  Building { name: "mill", phase: :c, amps: 40, surge: 40, kind: "mill" },
  Building { name: "small home", phase: :c, amps: 5, surge: 20, kind: "homes" },
]

// These buildings are waiting, with 20 A already on A and 10 A on C.
fn outlook_for(buildings: [Building]) -> Outlook {
  var waiting = List<Candidate>()
  for place, building in buildings {
    waiting.push(Candidate { place, phase: building.phase, estimate: building.surge, building })
  }

  loads = Loads { a: 20, c: 10 }
  Outlook {
    limits: Limits { per_phase: 200, imbalance: 30 },
    forecast: Forecast { least: loads, most: loads },
    waiting,
  }
}

test "a way in is found one building at a time, going back to any that has come to fit" {
  expect outlook_for(mill_street).widest_room(:a) == 35
}

test "in going ahead, a building waits for the first of its kind, as it will in the run" {
  expect outlook_for(mill_street).brings_on(:a, 35, Set())
  expect not outlook_for(mill_street).brings_on(:a, 36, Set())
}

test "it doesn't wait if its kind is measured, or was in an earlier group" {
  expect not outlook_for(mill_street).brings_on(:a, 35, Set.of(["homes"]))

  flat = Building { name: "flat", phase: :b, amps: 1, surge: 1, kind: "homes" }
  expect not outlook_for([flat] + mill_street).brings_on(:a, 35, Set())
}
