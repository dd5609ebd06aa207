import ./block { Building }

test "a building that was overlooked is owned up to, and the rest of the account is kept" {
  buildings = [
    Building { name: "Saab", phase: :a, amps: 10, surge: 25 },
    Building { name: "Tower", phase: :b, amps: 60, surge: 101 },
  ]

  never_begun = Dispatcher.new(buildings, Limits { per_phase: 100, imbalance: 60 })
  expect of(never_begun).text() == """
    Left off (2)
      Saab   A  it was overlooked, though there's room for its 25 A surge
      Tower  B  with its 101 A surge, phase B could reach 101 A (limit 100)


    """
}
