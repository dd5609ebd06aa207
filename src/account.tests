import ./block { Building }

test "a building that was overlooked is owned up to, and the rest of the account is kept" {
  buildings = [
    Building { name: "Saab", phase: :a, amps: 10, surge: 25 },
    Building { name: "Tower", phase: :b, amps: 60, surge: 101 },
  ]

  never_begun = Dispatcher.new(buildings, Limits { per_phase: 100, imbalance: 60 })
  expect of(never_begun).text() == """
    Left off (2)
      Saab   A  it was overlooked, though there's room for its 25 A surge
      Tower  B  with its 101 A surge, phase B could reach 101 A (limit 100)


    """
}

test "a building that's opened again on its last attempt stays off, with what it drew" {
  buildings = [
    Building { name: "Saab", phase: :a, amps: 5, surge: 30, kind: "homes" },
    Building { name: "Cafe", phase: :a, amps: 5, surge: 10, kind: "shop" },
  ]

  var run = Dispatcher.new(buildings, Limits { per_phase: 50, imbalance: 50 })
  _ = run.begin() + run.hear(1, :found_open) + run.hear(1, :found_open)
  _ = run.hear(1, :found_closed) + run.hear(1, :settled(25)) + run.hear(1, :found_open)
  _ = run.hear(0, :found_closed) + run.hear(0, :settled(5))
  expect of(run).left_off == [
    Row { name: "Cafe", phase: :a, detail: "drew 25 A on its last attempt, with 10 A set aside" },
  ]
}
