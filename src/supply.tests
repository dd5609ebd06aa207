const limits = Limits { per_phase: 100, imbalance: 30 }

fn settled(a: Int, b: Int, c: Int) -> Forecast {
  Forecast { least: Loads { a, b, c }, most: Loads { a, b, c } }
}

test "a phase may be filled exactly, and no further" {
  expect limits.breach(settled(80, 80, 80).with_start(:b, 20)) is none
  expect limits.breach(settled(80, 80, 80).with_start(:b, 21)) == :overload(:b, 101)
}

test "a phase may lead the lightest by exactly the allowed imbalance" {
  expect limits.breach(settled(20, 30, 10).with_start(:a, 20)) is none
  expect limits.breach(settled(20, 30, 10).with_start(:a, 21)) == :imbalance(:a, :c, 31)
}

test "surges on other phases are no counterweight, since they may fade first" {
  starting = Forecast {}.with_start(:b, 30).with_start(:c, 30)
  expect limits.breach(starting.with_start(:a, 31)) == :imbalance(:a, :b, 31)
}

test "a large surge fits on a phase that's well behind" {
  expect limits.breach(settled(0, 30, 30).with_start(:a, 60)) is none
}

test "of several gaps that are too wide, the widest is named" {
  expect limits.breach(settled(20, 10, 5).with_start(:a, 30)) == :imbalance(:a, :c, 45)
}
