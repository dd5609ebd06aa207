const small = Building { name: "small", phase: :a, amps: 10, surge: 20, kind: "homes" }
const large = Building { name: "large", phase: :b, amps: 20, surge: 50, kind: "homes" }
const shop = Building { name: "shop", phase: :c, amps: 20, surge: 50, kind: "shop" }

test "a hard start raises the estimates of its own kind at once" {
  var surges = Surges.new()
  expect surges.estimate(large) == 50
  surges.learn(small, 30)
  expect surges.estimate(large) == 75
  expect surges.estimate(shop) == 50
}

test "gentle starts lower no estimate" {
  var surges = Surges.new()
  gentle: Amps = each(0, 16)
  for _ in 0..30 { surges.learn(small, gentle) }
  expect surges.estimate(large) == 50

  surges.learn(small, 30)
  for _ in 0..30 { surges.learn(small, 10) }
  expect surges.estimate(large) == 75
}

test "one building at most doubles its kind's estimates, and a second takes them further" {
  var surges = Surges.new()
  for peak in [Amps(100), 120, 80] { surges.learn(small, peak) }
  expect surges.estimate(small) == 120
  expect surges.estimate(large) == 100

  surges.learn(shop, 500)
  expect surges.percent("homes") == 200
  surges.learn(large, 150)
  expect surges.percent("homes") == 300
  surges.learn(large, 400)
  expect surges.percent("homes") == 600
}

const street: List<Building> = [
  small,
  large,
  shop,
  Building { name: "flat", phase: :a, amps: 3, surge: 7, kind: "homes" },
  Building { name: "kiosk", phase: :b, amps: 1, surge: 1, kind: "shop" },
]

type Id = Int where 0 <= it <= 4
type Peak = Int where 1 <= it <= 250

// The rule in its owner's words, worked out afresh from each building's highest peak.
fn plain_estimate(id: Id, peaks: [Int]) -> Int {
  var shares: List<Int> = [0, 0]
  for at, other in street {
    if other.kind == street[id].kind { shares.push((100 * peaks[at]).ceil_div(other.surge)) }
  }

  worst_first = shares.sorted().reversed()
  percent = max(100, max(min(worst_first[0], 200), worst_first[1]))
  max((street[id].surge * percent).ceil_div(100), peaks[id])
}

test "estimates agree with a plain model, after any starts" (starts: List<(Id, Peak)>) {
  var surges = Surges.new(), peaks = List.filled(street.size, 0)
  for (started, peak) in starts {
    surges.learn(street[started], peak)
    peaks[started] = max(peaks[started], peak)
    for id, building in street {
      expect surges.estimate(building) == plain_estimate(Id(id), peaks)
    }
  }
}

test "no start is forgotten" (building: Building, peaks: List<Amps>) {
  var surges = Surges.new()
  for peak in peaks { surges.learn(building, peak) }
  expect peaks.all(peak => surges.estimate(building) >= peak)
}
