// Each building is a kind of its own, unless the test says otherwise.
fn listed(
  name: Str,
  phase: Phase,
  amps: block.PositiveAmps,
  surge: block.PositiveAmps,
) -> Building {
  Building { name, phase, amps, surge, kind: name }
}

fn homes(name: Str, phase: Phase) -> Building {
  Building { ..listed(name, phase, 10, 20), kind: "homes" }
}

fn urgent(building: Building) -> Building { Building { ..building, priority: :high } }

// The buildings that the events tell to close, with their predicted surges.
fn closed(events: [Event]) -> Text {
  var starts = List<Text>()
  for event in events {
    if event is :closing(group) { starts += group.map(start => "{start.name} {start.surge}") }
  }

  starts.join(", ")
}

fn Dispatcher.settle(edit self, id: Size, peak: Amps, steady: Amps) -> Text {
  closed(@hear(id, :found_closed) + @hear(id, :peaked(peak)) + @hear(id, :settled(steady)))
}

test "the phases start together, by priority and then by surge" {
  buildings = [
    listed("small", :a, 5, 10),
    listed("large", :a, 10, 30),
    listed("bakery", :b, 10, 30),
    urgent(listed("clinic", :b, 5, 10)),
    listed("school", :c, 10, 20),
  ]

  var dispatcher = Dispatcher.new(buildings, Limits { per_phase: 35, imbalance: 35 })
  expect closed(dispatcher.begin()) == "clinic 10, large 30, school 20"
  expect dispatcher.settle(1, 30, 10) == "small 10"  // The others are still starting.
}

test "a small building doesn't take the room that an urgent one is waiting for" {
  buildings = [
    urgent(listed("pumps", :a, 10, 40)),
    urgent(listed("clinic", :a, 20, 40)),
    listed("kiosk", :a, 5, 5),
  ]

  var dispatcher = Dispatcher.new(buildings, Limits { per_phase: 50, imbalance: 50 })
  expect closed(dispatcher.begin()) == "pumps 40"
  expect dispatcher.settle(0, 40, 10) == "clinic 40"
  expect dispatcher.settle(1, 40, 20) == "kiosk 5"
}

test "a building that can never fit holds nobody up" {
  buildings = [listed("tower", :a, 60, 90), listed("kiosk", :a, 5, 5), listed("cafe", :a, 5, 5)]
  limits = each(Limits { per_phase: 80, imbalance: 80 }, Limits { per_phase: 200, imbalance: 40 })
  var dispatcher = Dispatcher.new(buildings, limits)
  expect closed(dispatcher.begin()) == "kiosk 5, cafe 5"
}

test "the other phases are loaded first, to balance a large surge" {
  buildings = [
    urgent(listed("clinic", :a, 20, 50)),
    listed("kiosk", :a, 5, 5),
    listed("big b", :b, 20, 45),
    listed("small b", :b, 20, 25),
    listed("big c", :c, 20, 45),
    listed("small c", :c, 20, 25),
  ]

  var dispatcher = Dispatcher.new(buildings, Limits { per_phase: 100, imbalance: 30 })
  expect closed(dispatcher.begin()) == "small b 25, small c 25"
  expect dispatcher.settle(3, 25, 20) == ""
  expect dispatcher.settle(5, 25, 20) == "clinic 50"
}

test "the first of a kind starts alone, and the rest go by what it drew" {
  buildings = [homes("x", :a), homes("y", :b), homes("z", :c)]
  var dispatcher = Dispatcher.new(buildings, Limits { per_phase: 100, imbalance: 100 })
  expect closed(dispatcher.begin()) == "x 20"
  expect dispatcher.settle(0, 30, 10) == "y 30, z 30"
}

test "what a start settles at, or whether it settles, makes no difference to its kind" {
  buildings = [homes("x", :a), homes("y", :b)]
  var dispatcher = Dispatcher.new(buildings, Limits { per_phase: 100, imbalance: 100 })
  _ = dispatcher.begin() + dispatcher.hear(0, :found_closed) + dispatcher.hear(0, :peaked(30))
  ending = each(News.settled(0), News.settled(10), News.settled(30), News.never_settled)
  expect closed(dispatcher.hear(0, ending)) == "y 30"
}

test "a silent first of its kind keeps the rest waiting only while it's being checked" {
  buildings = [homes("x", :a), homes("y", :b)]
  var dispatcher = Dispatcher.new(buildings, Limits { per_phase: 100, imbalance: 100 })
  _ = dispatcher.begin()
  expect closed(dispatcher.hear(0, :no_answer)) == ""
  expect closed(dispatcher.hear(0, :no_answer)) == "y 20"
}

test "nothing closes while a surge is above its prediction" {
  buildings = [listed("x", :a, 5, 20), listed("y", :b, 5, 30), listed("z", :b, 5, 30)]
  var dispatcher = Dispatcher.new(buildings, Limits { per_phase: 50, imbalance: 50 })
  expect closed(dispatcher.begin()) == "y 30, x 20"
  _ = dispatcher.hear(0, :found_closed) + dispatcher.hear(0, :peaked(25))
  expect dispatcher.settle(1, 30, 5) == ""
  expect closed(dispatcher.hear(0, :settled(5))) == "z 30"
}

test "a meter that showed nothing teaches nothing" {
  buildings = [homes("x", :a), homes("y", :b), homes("z", :c)]
  var dispatcher = Dispatcher.new(buildings, Limits { per_phase: 100, imbalance: 100 })
  _ = dispatcher.begin() + dispatcher.hear(0, :found_closed)
  expect closed(dispatcher.hear(0, :never_settled)) == "y 20"
}

test "a start that drew nothing leaves its kind as it was, and still unmeasured" {
  buildings = [homes("x", :a), homes("y", :b), homes("z", :c)]
  var dispatcher = Dispatcher.new(buildings, Limits { per_phase: 100, imbalance: 100 })
  _ = dispatcher.begin() + dispatcher.hear(0, :found_closed)
  expect closed(dispatcher.hear(0, :settled(0))) == "y 20"
}

test "a peak raises the building's own estimate before its meter settles" {
  var dispatcher = Dispatcher.new([homes("x", :a)], Limits { per_phase: 100, imbalance: 100 })
  _ = dispatcher.begin() + dispatcher.hear(0, :found_closed) + dispatcher.hear(0, :peaked(45))
  expect dispatcher.estimate(0) == 45
}

test "a building that draws more than predicted stays on if it fits" {
  var dispatcher = Dispatcher.new([listed("x", :a, 5, 10)], Limits { per_phase: 50, imbalance: 50 })
  _ = dispatcher.begin()
  _ = dispatcher.settle(0, 50, 50)
  expect dispatcher.stage_of(0) == :on
}

test "an overdrawn building counts in full until its switch is found open" {
  buildings = [listed("x", :a, 5, 40), listed("y", :a, 5, 20)]
  var dispatcher = Dispatcher.new(buildings, Limits { per_phase: 50, imbalance: 50 })
  expect closed(dispatcher.begin()) == "x 40"
  expect dispatcher.settle(0, 70, 60) == ""
  expect dispatcher.stage_of(0) == :opening

  news = each(News.found_open, News.found_closed, News.no_answer)
  expect closed(dispatcher.hear(0, news)) == if news is :found_open { "y 20" } else { "" }
}

test "a building that was opened again gets another turn, by what it really drew" {
  buildings = [listed("x", :a, 5, 30), listed("y", :a, 5, 10)]
  var dispatcher = Dispatcher.new(buildings, Limits { per_phase: 50, imbalance: 50 })
  expect closed(dispatcher.begin()) == "x 30, y 10"
  _ = dispatcher.settle(1, 45, 25)
  expect closed(dispatcher.hear(1, :found_open)) == ""
  expect dispatcher.settle(0, 30, 5) == "y 45"
}
