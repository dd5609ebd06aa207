const header = "name,peak,turn\n"

fn refusal(text: Str) -> Text {
  _ = parse(text) catch e { return e.reason }
  "accepted"
}

test "reads columns in any order, with spaces and capitals, and writes them as usual" {
  book =
    parse("\u{feff}Turn, name ,PEAK\r\n2, Saab building , 36\r\n\r\n,Water pumps,70\r\n1,X,\r\n")
  expect book.text() == header + "Saab building,36,2\nWater pumps,70,0\nX,0,1\n"
}

test "names are matched as the list compares them, and one with no row has nothing" {
  book = parse(header + "SAAB\u{200f},36,2\n")
  expect book.peak("Saab") == 36 and "{book.turn("Saab")}" == "2"
  expect book.peak("Khoury") == 0 and book.turn("Khoury") == Turn {}
}

test "a file with nothing in it is an empty logbook" {
  expect parse(each("", "\n", " \r\n", "\u{feff}", "name,peak,turn")).text() == header
}

test "numbers are spelled as in the list, and a turn may be of any size" {
  expect parse(header + "X,36.0,2.0\nY,+7,+03\n").text() == header + "X,36,2\nY,7,3\n"

  huge = header + "X,1000000,{"9".repeat(each(19, 20, 6000))}\n"
  expect parse(huge).text() == huge
}

test "refuses a header that lacks a column, or has a stray or repeated one" {
  expect refusal("name,peak\nX,5\n") == `there's no "turn" column`
  expect refusal("name,turn\n") == `there's no "peak" column`
  expect refusal("X,5,0\n") == `there's no "name" column`
  expect refusal("name,peak,turn,note\n") == `"note" isn't a known column`
  expect refusal("name,peak,turn,Peak\n") != "accepted"
}

test "refuses a bad row, and names its line" {
  expect refusal(header + "Bakery,50,0\nbakery,35,1\n") == "line 3: bakery is listed twice"
  expect refusal(header + each(",,", "\u{200f},5,0")) == "line 2: the name is blank"
  expect refusal(header + "\"a\nb\",5,0") == "line 2: the name has a control character"
  expect refusal(header + "X,5,-1") == "turn: must be a whole number from 0 up, on line 2"
}

test "refuses a bad cell, and names its line" {
  row = each("X,-1,0", "X,2.5,0", "X,1000001,0", "X,5 A,0", "X,5,1.5", "X,5,x", "X,5", "X,5,0,0")
  expect refusal(header + "Saab,5,0\n\n{row}\n").contains("line 4")
}

test "a damaged logbook is refused, or else is written so that it reads back" (
  position: u8,
  byte: Ascii?,
) {
  var bytes = copy "name,peak,turn\n\"X, \"\"Y\"\"\",70,0\n=Z,,12\n".bytes
  at = Int(position) % bytes.size
  if byte is some(other) { bytes[at] = other } else { bytes.truncate(at) }
  book = parse(bytes.utf8_lossy()) catch _ { return }
  expect parse(book.text()).entries.values() == book.entries.values()
}

test "there's always a turn above the highest" {
  book = parse(header + "Gone,0,{Int.max_value()}\nSaab,0,9\n")
  expect book.after([Finding { name: "Saab", peak: 0, lacked_room: true }]).text()
    == header + "Gone,0,9223372036854775807\nSaab,0,9223372036854775808\n"
}

fn dark(name: Str) -> Finding { Finding { name, peak: 0, lacked_room: true } }

test "those who lacked room keep their order, above the highest turn" {
  book = parse(header + "Saab,0,0\nKhoury,0,1\nHaddad,0,4\nAoun,0,4\n")
  expect book.after([dark("Haddad"), dark("Saab"), dark("Aoun")]).text()
    == header + "Saab,0,5\nKhoury,0,1\nHaddad,0,6\nAoun,0,6\n"
}

test "turns that don't fit in 64 bits keep their order too" {
  book = parse(header + "X,0,18446744073709551616\nY,0,18446744073709551615\n")
  expect book.after([dark("X"), dark("Y"), dark("Z")]).text()
    == header + "X,0,18446744073709551619\nY,0,18446744073709551618\nZ,0,18446744073709551617\n"
}

type SmallTurn = Int where 0 <= it <= 6
type Outcome = unlisted | lit | left_dark

test "new turns agree with a plain model" (samples: List<(SmallTurn?, Outcome)>) {
  var rows: Text = header, findings = List<Finding>(), highest = 0, dark_turns = Set<Int>()
  for id, (logged, outcome) in samples {
    if logged is some(number) { rows += "B{id},0,{number}\n" }
    highest = max(highest, logged else 0)
    if outcome is :left_dark { _ = dark_turns.add(logged else 0) }
    if outcome is not :unlisted {
      findings.push(Finding { name: "b{id}", peak: 0, lacked_room: outcome is :left_dark })
    }
  }

  updated = parse(rows).after(findings)
  for id, (logged, outcome) in samples {
    before = Int(logged else 0)
    expected = if outcome is :left_dark {
      highest + dark_turns.count(other => other <= before)
    } else {
      before
    }

    expect "{updated.turn("b{id}")}" == "{expected}"
  }
}

test "any name that a list may have reads back, with its peak and turn" (name: Text, peak: Amps) {
  cell = name.replace("\"", "\"\"")
  listed = block.parse("name,phase,amps,surge\n\"{cell}\",A,1,1") catch _ { return }
  book = Logbook.new().after([Finding { name: listed.buildings[0].name, peak, lacked_room: true }])
  expect parse(book.text()).entries.values()
    == [Entry { name: listed.buildings[0].name, peak, turn: Turn {}.plus(1) }]
}

test "names that differ only in their spaces are one building, even in an old logbook" {
  gap = each("  ", "\u{a0}", " \u{200f} ", "\u{202f}\u{3000}")
  book = parse(header + "Water{gap}pumps,60,2\n")
  expect book.after([Finding { name: "Water pumps", peak: 50, lacked_room: false }]).text()
    == header + "Water{gap}pumps,60,2\n"
  expect refusal(header + "Water pumps,60,0\nWater{gap}pumps,60,0\n")
    == "line 3: Water{gap}pumps is listed twice"
}
