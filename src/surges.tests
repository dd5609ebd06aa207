const small = Building { name: "small", phase: :a, amps: 10, surge: 20, kind: "homes" }
const large = Building { name: "large", phase: :b, amps: 20, surge: 50, kind: "homes" }
const shop = Building { name: "shop", phase: :c, amps: 20, surge: 50, kind: "shop" }

test "a hard start raises the estimates of its own kind at once" {
  var surges = Surges.new()
  expect surges.estimate(large) == 50
  surges.learn(small, 30)
  expect surges.estimate(large) == 75
  expect surges.estimate(shop) == 50
}

test "gentle starts lower no estimate" {
  var surges = Surges.new()
  gentle: Amps = each(0, 16)
  for _ in 0..30 { surges.learn(small, gentle) }
  expect surges.estimate(large) == 50

  surges.learn(small, 30)
  for _ in 0..30 { surges.learn(small, 10) }
  expect surges.estimate(large) == 75
}

test "no start is forgotten" (building: Building, peaks: List<Amps>) {
  var surges = Surges.new()
  for peak in peaks { surges.learn(building, peak) }
  expect peaks.all(peak => surges.estimate(building) >= peak)
}
