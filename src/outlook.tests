import ./supply { Loads }

// A 35 A surge on A needs 25 A on both B and C. The mill gives C that, but it only fits once B has
// caught up, and only if the small home hasn't started on C before then.
fn before_the_mill() -> Outlook {
  loads = Loads { a: 20, c: 10 }
  Outlook {
    limits: Limits { per_phase: 200, imbalance: 30 },
    forecast: Forecast { least: loads, most: loads },
    waiting: [
      Candidate { phase: :b, amps: 25, estimate: 25, kind: "homes" },
      Candidate { phase: :c, amps: 40, estimate: 40, kind: "mill" },
      Candidate { phase: :c, amps: 5, estimate: 20, kind: "homes" },
    ],
    kinds_under_way: [],
  }
}

test "a way in is found one building at a time, going back to any that has come to fit" {
  expect before_the_mill().widest_room(:a) == 35
}

test "in going ahead, a building waits for the first of its kind, as it will in the run" {
  expect before_the_mill().brings_on(:a, 35, _ => false)
  expect not before_the_mill().brings_on(:a, 36, _ => false)
}

test "it doesn't wait if its kind is measured, under way, or in an earlier group" {
  expect not before_the_mill().brings_on(:a, 35, kind => kind == "homes")
  expect not Outlook { ..before_the_mill(), kinds_under_way: ["homes"] }.brings_on(
    :a,
    35,
    _ => false,
  )

  var outlook = before_the_mill()
  outlook.waiting.insert(0, Candidate { phase: :b, amps: 1, estimate: 1, kind: "homes" })
  expect not outlook.brings_on(:a, 35, _ => false)
}
