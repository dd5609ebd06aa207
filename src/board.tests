// Buildings 0 and 1 are on phase A, 2 is on B and 3 is on C.
fn board(per_phase: block.PositiveAmps, imbalance: Amps) -> Board {
  phases: [Phase] = [:a, :a, :b, :c]
  buildings = phases.map(phase => Building { name: "x", phase, amps: 1, surge: 1 })
  Board.new(buildings, Limits { per_phase, imbalance })
}

test "a surge holds its room until the meter settles" {
  var panel = board(50, 50)
  expect panel.try_close(0, 30)
  panel.hear(0, :found_closed)
  panel.hear(0, :peaked(25))
  expect not panel.try_close(1, 30)

  panel.hear(0, :settled(20))
  expect panel.try_close(1, 30)
  expect panel.forecast() == Forecast { least: Loads { a: 20 }, most: Loads { a: 50 } }
}

test "a surge above its prediction counts as soon as it's seen" {
  var panel = board(50, 50)
  expect panel.try_close(0, 20)
  panel.hear(0, :found_closed)
  panel.hear(0, :peaked(45))
  expect not panel.try_close(1, 6)
}

test "a silent switch holds its room until it's found open" {
  var panel = board(50, 50)
  expect panel.try_close(0, 30)
  panel.hear(0, :no_answer)
  expect not panel.try_close(1, 30)

  panel.hear(0, :found_open)
  expect panel.try_close(1, 30)
}

test "an unreachable switch holds its room for good, and balances nothing" {
  var panel = board(100, 30)
  for id in [0, 2, 3] {
    expect panel.try_close(id, 30)
    panel.hear(id, :no_answer)
    panel.hear(id, :no_answer)
  }

  expect not panel.is_busy()
  expect not panel.try_close(1, 1)
}

test "a switch that stays open gets three attempts" {
  var panel = board(50, 50)
  for _ in 0..3 {
    expect panel.try_close(0, 30)
    panel.hear(0, :found_open)
  }

  expect panel.circuits[0].stage == :given_up
  expect panel.forecast() == Forecast {}
}
