const roomy = Limits { per_phase: 1000, imbalance: 1000 }
const ordinary = Limits { per_phase: 100, imbalance: 100 }
const narrow = Limits { per_phase: 50, imbalance: 50 }     // Two large surges have to take turns.
const balanced = Limits { per_phase: 100, imbalance: 30 }  // A large surge needs the other phases.

// Each building is a kind of its own, unless the test says otherwise.
fn listed(
  name: Str,
  phase: Phase,
  amps: block.PositiveAmps,
  surge: block.PositiveAmps,
) -> Building {
  Building { name, phase, amps, surge, kind: name }
}

fn homes(name: Str, phase: Phase) -> Building {
  Building { ..listed(name, phase, 10, 20), kind: "homes" }
}

fn urgent(building: Building) -> Building { Building { ..building, priority: :high } }

// The buildings that the events tell to close, with their predicted surges.
fn closed(events: [Event]) -> Text {
  var starts = List<Text>()
  for event in events {
    if event is :closing(group) { starts += group.map(start => "{start.name} {start.surge}") }
  }

  starts.join(", ")
}

fn Dispatcher.settle(edit self, id: Size, peak: Amps, steady: Amps) -> Text {
  closed(@hear(id, :found_closed) + @hear(id, :peaked(peak)) + @hear(id, :settled(steady)))
}

test "the phases start together, by priority and then by surge" {
  buildings = [
    listed("small", :a, 5, 10),
    listed("large", :a, 10, 30),
    listed("bakery", :b, 10, 30),
    urgent(listed("clinic", :b, 5, 10)),
    listed("school", :c, 10, 20),
  ]

  var dispatcher = Dispatcher.new(buildings, Limits { per_phase: 35, imbalance: 35 })
  expect closed(dispatcher.begin()) == "clinic 10, large 30, school 20"
  expect dispatcher.settle(1, 30, 10) == "small 10"  // The others are still starting.
}

test "a small building doesn't take the room that an urgent one is waiting for" {
  buildings = [
    urgent(listed("pumps", :a, 10, 40)),
    urgent(listed("clinic", :a, 20, 40)),
    listed("kiosk", :a, 5, 5),
  ]

  var dispatcher = Dispatcher.new(buildings, narrow)
  expect closed(dispatcher.begin()) == "pumps 40"
  expect dispatcher.settle(0, 40, 10) == "clinic 40"
  expect dispatcher.settle(1, 40, 20) == "kiosk 5"
}

test "a building that can never fit holds nobody up, even if it's named" {
  buildings = [listed("tower", :a, 60, 90), listed("kiosk", :a, 5, 5), listed("cafe", :a, 5, 5)]
  limits = each(Limits { per_phase: 80, imbalance: 80 }, Limits { per_phase: 200, imbalance: 40 })
  named: Size? = each(none, 0)
  var dispatcher = Dispatcher.new(buildings, limits, named: named)
  expect closed(dispatcher.begin()) == "kiosk 5, cafe 5"
}

test "the other phases are loaded first, to balance a large surge" {
  buildings = [
    urgent(listed("clinic", :a, 20, 50)),
    listed("kiosk", :a, 5, 5),
    listed("big b", :b, 20, 45),
    listed("small b", :b, 20, 25),
    listed("big c", :c, 20, 45),
    listed("small c", :c, 20, 25),
  ]

  var dispatcher = Dispatcher.new(buildings, balanced)
  expect closed(dispatcher.begin()) == "small b 25, small c 25"
  expect dispatcher.settle(3, 25, 20) == ""
  expect dispatcher.settle(5, 25, 20) == "clinic 50"
}

test "the first of a kind starts alone, and the rest go by what it drew" {
  buildings = [homes("x", :a), homes("y", :b), homes("z", :c)]
  var dispatcher = Dispatcher.new(buildings, ordinary)
  expect closed(dispatcher.begin()) == "x 20"
  expect dispatcher.settle(0, 30, 10) == "y 30, z 30"
}

test "what a start settles at, or whether it settles, makes no difference to its kind" {
  buildings = [homes("x", :a), homes("y", :b)]
  var dispatcher = Dispatcher.new(buildings, ordinary)
  _ = dispatcher.begin() + dispatcher.hear(0, :found_closed) + dispatcher.hear(0, :peaked(30))
  ending = each(News.settled(0), News.settled(10), News.settled(30), News.never_settled)
  expect closed(dispatcher.hear(0, ending)) == "y 30"
}

test "a silent first of its kind keeps the rest waiting only while it's being checked" {
  buildings = [homes("x", :a), homes("y", :b)]
  var dispatcher = Dispatcher.new(buildings, ordinary)
  _ = dispatcher.begin()
  expect closed(dispatcher.hear(0, :no_answer)) == ""
  expect closed(dispatcher.hear(0, :no_answer)) == "y 20"
}

test "nothing closes while a surge is above its prediction" {
  buildings = [listed("x", :a, 5, 20), listed("y", :b, 5, 30), listed("z", :b, 5, 30)]
  var dispatcher = Dispatcher.new(buildings, narrow)
  expect closed(dispatcher.begin()) == "y 30, x 20"
  _ = dispatcher.hear(0, :found_closed) + dispatcher.hear(0, :peaked(25))
  expect dispatcher.settle(1, 30, 5) == ""
  expect closed(dispatcher.hear(0, :settled(5))) == "z 30"
}

test "a meter that showed nothing teaches nothing" {
  buildings = [homes("x", :a), homes("y", :b), homes("z", :c)]
  var dispatcher = Dispatcher.new(buildings, ordinary)
  _ = dispatcher.begin() + dispatcher.hear(0, :found_closed)
  expect closed(dispatcher.hear(0, :never_settled)) == "y 20"
}

test "a start that drew nothing leaves its kind as it was, and still unmeasured" {
  buildings = [homes("x", :a), homes("y", :b), homes("z", :c)]
  var dispatcher = Dispatcher.new(buildings, ordinary)
  _ = dispatcher.begin() + dispatcher.hear(0, :found_closed)
  expect closed(dispatcher.hear(0, :settled(0))) == "y 20"
}

test "a peak raises the building's own estimate before its meter settles" {
  var dispatcher = Dispatcher.new([homes("x", :a)], ordinary)
  _ = dispatcher.begin() + dispatcher.hear(0, :found_closed) + dispatcher.hear(0, :peaked(45))
  expect dispatcher.estimate(0) == 45
}

test "a building that draws more than predicted stays on if it fits" {
  var dispatcher = Dispatcher.new([listed("x", :a, 5, 10)], narrow)
  _ = dispatcher.begin()
  _ = dispatcher.settle(0, 50, 50)
  expect dispatcher.stage_of(0) == :on
}

test "an overdrawn building counts in full until its switch is found open" {
  buildings = [listed("x", :a, 5, 40), listed("y", :a, 5, 20)]
  var dispatcher = Dispatcher.new(buildings, narrow)
  expect closed(dispatcher.begin()) == "x 40"
  expect dispatcher.settle(0, 70, 60) == ""
  expect dispatcher.stage_of(0) == :opening

  news = each(News.found_open, News.found_closed, News.no_answer)
  expect closed(dispatcher.hear(0, news)) == if news is :found_open { "y 20" } else { "" }
}

test "a building that was opened again gets another turn, by what it really drew" {
  buildings = [listed("x", :a, 5, 30), listed("y", :a, 5, 10)]
  var dispatcher = Dispatcher.new(buildings, narrow)
  expect closed(dispatcher.begin()) == "x 30, y 10"
  _ = dispatcher.settle(1, 45, 25)
  expect closed(dispatcher.hear(1, :found_open)) == ""
  expect dispatcher.settle(0, 30, 5) == "y 45"
}

fn log_of(rows: Str) -> Logbook { logbook.parse("name,peak,turn\n{rows}") }

test "the first of a kind starts alone, whatever the logbook holds" {
  buildings = [homes("x", :a), homes("y", :b), homes("z", :c)]
  var dispatcher = Dispatcher.new(buildings, roomy, log_of("x,30,\ny,25,"))
  expect closed(dispatcher.begin()) == "x 30"
  expect dispatcher.settle(0, 20, 10) == "y 25, z 30"
}

test "a logged outlier and one of this run aren't taken for two" {
  buildings = [homes("x", :a), homes("y", :b), homes("z", :c)]
  var dispatcher = Dispatcher.new(buildings, roomy, log_of("y,100,"))
  expect closed(dispatcher.begin()) == "x 40"
  expect dispatcher.settle(0, 100, 10) == "y 100, z 40"
}

type Surge = Int where 1 <= it <= 40
type Peak = Int where 0 <= it <= 130

data Sample { surge: Surge, is_shop: Bool, logged: Peak?, today: Peak }

// The rule in its owner's words, for whichever peaks are given.
fn plain_scaled(samples: [Sample], of: Sample, peak: fn(Int) -> Int) -> Int {
  var shares: List<Int> = [0, 0]
  for at, other in samples {
    if other.is_shop == of.is_shop { shares.push((100 * peak(at)).ceil_div(other.surge)) }
  }

  worst_first = shares.sorted().reversed()
  (of.surge * max(100, max(min(worst_first[0], 200), worst_first[1]))).ceil_div(100)
}

fn plain_estimate(samples: [Sample], id: Int, shown: [Int]) -> Int {
  logged = samples.map(sample => Int(sample.logged else 0))
  floor = if logged[id] > 0 {
    logged[id]
  } else {
    plain_scaled(samples, samples[id], at => logged[at])
  }

  max(floor, max(shown[id], plain_scaled(samples, samples[id], at => shown[at])))
}

test "with any logbook, estimates agree with a plain model after each start" (
  samples: List<Sample>,
) {
  var buildings = List<Building>(), rows = "not in the list,900,\n"
  for id, sample in samples {
    buildings.push(Building { ..listed("b{id}", :a, 1, sample.surge), kind: "{sample.is_shop}" })
    if sample.logged is some(peak) { rows += "B{id},{peak},\n" }
  }

  limits = Limits { per_phase: 1_000_000, imbalance: 1_000_000 }
  var dispatcher = Dispatcher.new(buildings, limits, log_of(rows))
  var shown = List.filled(samples.size, 0)
  _ = dispatcher.begin()
  loop {
    for id in 0..samples.size {
      expect dispatcher.estimate(id) == plain_estimate(samples, id, shown)
    }

    next = dispatcher.board.circuits.find_where(each => each.stage is :closing) else break
    _ = dispatcher.settle(next, samples[next].today, 0)
    shown[next] = samples[next].today
  }
}

type Small = Int where 1 <= it <= 3

test "the order is by priority, then turn, then listed surge, then the list" (
  samples: List<(block.Priority, Small, Small, Peak)>,
) {
  var buildings = List<Building>(), rows = "", keys = List<(Int, Int, Int, Int)>()
  for id, (priority, tens, surge, peak) in samples {
    turn = 5 * (tens - 1)
    buildings.push(Building { ..listed("{id}", :a, 1, surge), priority })
    rows += "{id},{peak},{turn}\n"
    keys.push((Int(priority), -turn, -surge, id))
  }

  queue = Dispatcher.new(buildings, roomy, log_of(rows)).queue
  expect queue.map(id => Int(id)) == keys.sorted().map(key => key.3)
}

fn one_on_each_phase() -> List<Building> {
  [urgent(listed("clinic", :a, 5, 30)), listed("pumps", :b, 5, 20), listed("store", :c, 5, 10)]
}

test "the named building starts alone, ahead of every priority and turn" {
  var dispatcher = Dispatcher.new(one_on_each_phase(), roomy, log_of("pumps,,9"), named: 2)
  expect closed(dispatcher.begin()) == "store 10"
  expect closed(dispatcher.hear(2, :found_closed) + dispatcher.hear(2, :peaked(10))) == ""
  ending = each(News.settled(5), News.never_settled)
  expect closed(dispatcher.hear(2, ending)) == "clinic 30, pumps 20"
}

test "each of the named building's attempts goes first and alone" {
  var dispatcher = Dispatcher.new(one_on_each_phase(), roomy, named: 2)
  _ = dispatcher.begin()
  expect closed(dispatcher.hear(2, :found_open)) == "store 10"
  expect closed(dispatcher.hear(2, :no_answer)) == ""
  expect closed(dispatcher.hear(2, :found_open)) == "store 10"
  expect closed(dispatcher.hear(2, :found_open)) == "clinic 30, pumps 20"
}

test "a named building that's silent keeps the rest waiting only while it's being checked" {
  var dispatcher = Dispatcher.new(one_on_each_phase(), roomy, named: 2)
  _ = dispatcher.begin()
  expect closed(dispatcher.hear(2, :no_answer)) == ""
  expect closed(dispatcher.hear(2, :no_answer)) == "clinic 30, pumps 20"
}

test "a named building that needs balance starts alone, as soon as the other phases give it" {
  buildings = [
    listed("lift", :a, 20, 50),
    urgent(listed("clinic", :a, 5, 5)),
    listed("big b", :b, 20, 25),
    listed("small b", :b, 5, 5),
    listed("big c", :c, 20, 25),
  ]

  var dispatcher = Dispatcher.new(buildings, balanced, named: 0)
  expect closed(dispatcher.begin()) == "big b 25, big c 25"
  expect dispatcher.settle(2, 25, 20) == ""
  expect dispatcher.settle(4, 25, 20) == "lift 50"
  expect dispatcher.settle(0, 50, 20) == "clinic 5, small b 5"
}

test "a named building that comes to fit waits for the starts that are under way" {
  buildings = [
    listed("lift", :a, 20, 40),
    listed("big b", :b, 20, 25),
    listed("small b", :b, 5, 5),
    listed("big c", :c, 5, 20),
    listed("small c", :c, 10, 10),
  ]

  var dispatcher = Dispatcher.new(buildings, balanced, named: 0)
  _ = dispatcher.begin()
  _ = dispatcher.settle(1, 25, 20)
  expect dispatcher.settle(3, 20, 5) == "small b 5, small c 10"
  expect dispatcher.settle(4, 10, 10) == ""
  expect dispatcher.settle(2, 5, 5) == "lift 40"
}

test "a named building that was opened again goes alone once more, when there's balance for it" {
  buildings = [
    listed("lift", :a, 5, 10),
    urgent(listed("clinic", :a, 5, 5)),
    listed("bakery", :b, 20, 25),
    listed("school", :c, 20, 25),
  ]

  var dispatcher = Dispatcher.new(buildings, balanced, named: 0)
  _ = dispatcher.begin()
  expect dispatcher.settle(0, 45, 40) == "" and dispatcher.stage_of(0) == :opening
  expect closed(dispatcher.hear(0, :found_open)) == "bakery 25, school 25"
  expect dispatcher.settle(2, 25, 20) == ""
  expect dispatcher.settle(3, 25, 20) == "lift 45"
  expect dispatcher.settle(0, 45, 40) == "clinic 5"
}

// The lift needs 20 A on both B and C.
fn behind_a_lift() -> List<Building> {
  [
    urgent(listed("lift", :a, 10, 50)),
    listed("kiosk", :a, 5, 5),
    listed("bakery", :b, 20, 25),
    listed("school", :c, 20, 25),
  ]
}

test "a large surge holds up its phase only while the starts under way could balance it" {
  var dispatcher = Dispatcher.new(behind_a_lift(), balanced)
  expect closed(dispatcher.begin()) == "bakery 25, school 25"
  expect closed(dispatcher.hear(3, :no_answer)) == ""

  if each(false, true) {
    expect closed(dispatcher.hear(3, :no_answer)) == "kiosk 5"
  } else {
    _ = dispatcher.hear(3, :found_closed)
    expect closed(dispatcher.hear(3, each(News.never_settled, News.settled(19)))) == "kiosk 5"
  }
}

test "a large surge with no way in still starts if room appears" {
  var buildings = behind_a_lift()
  buildings[3].amps = 5
  var dispatcher = Dispatcher.new(buildings, balanced)
  expect closed(dispatcher.begin()) == "bakery 25, school 25, kiosk 5"
  expect dispatcher.settle(1, 5, 5) == "" and dispatcher.settle(2, 25, 25) == ""
  expect dispatcher.settle(3, 25, 25) == "lift 50"
}

test "a way in goes by the estimate, and not the listed surge" {
  var buildings = behind_a_lift()
  buildings[0].surge = 30
  (logged, group) = each((50, "bakery 25, school 25"), (51, "bakery 25, school 25, kiosk 5"))
  var dispatcher = Dispatcher.new(buildings, balanced, log_of("lift,{logged},"))
  expect closed(dispatcher.begin()) == group
}

test "the others stop going ahead of a named building once that can't bring it on" {
  buildings = behind_a_lift() + [listed("barber", :a, 5, 5), listed("cafe", :b, 5, 5)]
  var dispatcher = Dispatcher.new(buildings, balanced, named: 0)
  expect closed(dispatcher.begin()) == "bakery 25, school 25"
  expect closed(dispatcher.hear(3, :no_answer)) == ""
  expect closed(dispatcher.hear(3, :no_answer)) == "kiosk 5, barber 5, cafe 5"
}

test "a named building that wasn't awaited still starts alone if room appears" {
  var buildings = behind_a_lift() + [listed("cafe", :b, 5, 10)]
  buildings[3].amps = 5
  var dispatcher = Dispatcher.new(buildings, balanced, named: 0)
  expect closed(dispatcher.begin()) == "bakery 25, school 25, kiosk 5"
  expect dispatcher.settle(3, 25, 25) == "" and dispatcher.settle(2, 25, 25) == ""
  expect dispatcher.settle(1, 5, 5) == "lift 50"
  expect dispatcher.settle(0, 50, 10) == "cafe 10"
}

test "in the outlook, starts have settled as listed, and what's being opened draws nothing" {
  buildings = [
    homes("starting", :a),
    homes("waiting", :b),
    urgent(listed("on", :b, 5, 10)),
    listed("unreachable", :c, 5, 15),
    listed("opening", :c, 5, 10),
  ]

  var dispatcher = Dispatcher.new(buildings, narrow)
  _ = dispatcher.begin() + dispatcher.hear(3, :no_answer) + dispatcher.hear(3, :no_answer)
  _ = dispatcher.settle(2, 10, 7) + dispatcher.settle(4, 60, 60)
  expect dispatcher.outlook() == Outlook {
    limits: dispatcher.board.limits,
    forecast: Forecast { least: Loads { a: 10, b: 7 }, most: Loads { a: 10, b: 7, c: 15 } },
    waiting: [Candidate { place: 2, phase: :b, estimate: 20, building: buildings[1] }],
  }

  // The homes count as measured, since one of them is under way.
  expect dispatcher.kinds_measured_by_then() == Set.of(["on", "opening", "homes"])
}
