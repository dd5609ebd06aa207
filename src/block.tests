fn refusal(text: Str) -> Text {
  _ = parse(text) catch e { return e.reason }
  "accepted"
}

fn row_refusal(rows: Str) -> Text { refusal("name,phase,amps,surge\n{rows}") }

test "reads columns in any order, with spaces and capitals" {
  expect parse(
    "Phase, name, surge, amps, kind, priority\nb, عيادة, 30, 12, Clinic, high\n"
  ).buildings
    == [
      Building {
        name: "عيادة",
        phase: :b,
        amps: 12,
        surge: 30,
        kind: "clinic",
        shown_kind: "clinic",
        priority: :high,
      },
    ]
}

test "kind and priority may be blank or left out" {
  text = each("name,phase,amps,surge\nX,A,5,5", "name,phase,amps,surge,kind,priority\nX,A,5,5,,")
  expect parse(text).buildings == [Building { name: "X", phase: :a, amps: 5, surge: 5 }]
}

test "a building behaves as listed, unless its row says otherwise" {
  header = "name,phase,amps,surge,real_amps,real_surge,fault\n"
  expect parse(header + "X,A,5,9,,,\nY,B,5,9,0,12,lost_reply\nZ,C,5,9,20,,").realities == [
    Reality { phase: :a, amps: 5, surge: 9 },
    Reality { phase: :b, amps: 0, surge: 12, fault: :lost_reply },
    Reality { phase: :c, amps: 20, surge: 20 },
  ]

  expect refusal(header + "X,A,5,9,,4,") == "line 2: real_surge is less than the running load"
  expect refusal(header + "X,A,5,9,,,haunted").contains("line 2")
}

test "refuses a header that lacks a column or has a stray one" {
  expect refusal("") == `there's no "name" column`
  expect refusal("name,phase,amps\n") == `there's no "surge" column`
  expect refusal("name,phase,amps,surge,priorty\n") == `"priorty" isn't a known column`
}

test "refuses a bad row, and names its line" {
  expect row_refusal("Saab,A,5,9\nSAAB ,B,5,9") == "line 3: SAAB is listed twice"
  expect row_refusal(" ,A,5,9") == "line 2: the name is blank"
  expect row_refusal("a\tb,A,5,9") == "line 2: the name has a control character"
  expect row_refusal("X,A,9,5") == "line 2: surge is less than amps"
  expect row_refusal("X,D,5,9").contains("must be A, B or C")
  expect row_refusal(each("X,A,0,9", "X,A,-1,9", "X,A,2.5,9", "X,A,5,1000001", "X,A,5"))
    .contains("line 2")
}

test "refuses names that the account would print alike, or not at all" {
  mark = each("\u{200e}", "\u{200f}", "\u{61c}")
  expect row_refusal("عيادة,A,5,9\nعيادة{mark},B,5,9") == "line 3: عيادة{mark} is listed twice"
  expect row_refusal("{mark},A,5,9") == "line 2: the name is blank"
}

// Every direction mark, embedding, override and isolate, and some other characters that don't show.
const invisible = "\u{61c}\u{200e}\u{200f}\u{202a}\u{202b}\u{202c}\u{202d}\u{202e}"
  + "\u{2066}\u{2067}\u{2068}\u{2069}\u{ad}\u{200b}\u{200c}\u{200d}\u{2060}\u{feff}"

fn with_kind(cell: Str) -> Building {
  parse("name,phase,amps,surge,kind\nX,A,5,9,\"{cell.replace("\"", "\"\"")}\"").buildings[0]
}

fn kind_of(cell: Str) -> Text { with_kind(cell).kind }

test "cells that look alike in the list are the same name, and the same kind" {
  mark = each(invisible.char_list())
  cell = each("{mark}منازل", "منا{mark}زل", "منازل {mark}")
  expect kind_of(cell) == "منازل" and kind_of("{mark}") == ""
  expect row_refusal("منازل,A,5,9\n{cell},B,5,9") == "line 3: {cell} is listed twice"
  expect row_refusal("{mark},A,5,9") == "line 2: the name is blank"
}

test "no kind can add a line to the progress, or change how the terminal shows it" (cell: Text) {
  if any_line_break.any(mark => cell.contains(mark)) {
    expect kind_of(cell) fails sheet.BadSheet { .. }
  } else {
    expect not with_kind(cell).shown_kind.chars.any(c => c.is_unsafe_to_print())
  }
}

test "a damaged list is read or refused, and never crashes" (position: u8, byte: Ascii?) {
  var bytes = copy "name,phase,amps,surge,kind,priority\n\"X, Y\",A,5,9,shop,low\nZ,c,1,1,,\n".bytes
  at = Int(position) % bytes.size
  if byte is some(other) { bytes[at] = other } else { bytes.truncate(at) }
  _ = refusal(bytes.utf8_lossy())
}

// What somebody might type for a word, with no thought for how CSV treats quotes.
table Typed | cell: Str {
  plain     | "homes"
  ditto     | "\""
  opened    | "\"homes"
  inches    | "pump 2\""
  quoted    | "\"homes, old\""
}

test "every building that was typed is read, or the list is refused" (
  kinds: List<Typed>,
  is_kind_last: Bool,
) {
  (rest, ending) = (if is_kind_last { "" } else { ",low" }, each("\n", "\r\n"))
  var text = "name,phase,amps,surge,kind{if is_kind_last { "" } else { ",priority" }}{ending}"
  for id, kind in kinds { text += "b{id},A,5,9,{kind.cell}{rest}{ending}" }

  listed = parse(text) catch _ {
    expect kinds.any(kind => kind is :ditto | :opened | :inches)
    return
  }

  expect listed.buildings.map(building => building.name)
    == List.filled_by(kinds.size, id => "b{id}")
}

const any_line_break: [Str] = [
  "\n",
  "\r\n",
  "\r",
  "\u{b}",
  "\u{c}",
  "\u{85}",
  "\u{2028}",
  "\u{2029}",
]

test "a line break anywhere in any cell is refused, with the line where its row begins" {
  var rows = ["name,phase,amps,surge,kind,priority", "X,A,5,9,shop,low", "Y,B,5,9,shop,low"].map(
    row => row.split(',').map(cell => "{cell}")
  )
  (row, column, mark) = (each(0..3), each(0..6), each(any_line_break))
  cell = rows[row][column]
  at = each(0, 1, cell.size)
  rows[row][column] = "\"{cell[..at]}{mark}{cell[at..]}\""

  // A blank line comes after each row.
  expect refusal(rows.map(cells => cells.join(",")).join("\n\n"))
    .starts_with("line {2 * row + 1}: a cell has a line break")
}

test "a row that runs over its line is blamed, even if it isn't valid CSV" {
  rows = each("X,A,5,\"\nY,\",5,9", "\"X,A,5,9\n\"Y\",A,5,9", "\"X\nY\",A,5\",9")
  expect row_refusal("Saab,A,5,9\n{rows}").starts_with("line 3: a cell has a line break")
}

// Every space that Unicode has, apart from the line breaks.
const any_space = " \t\u{a0}\u{1680}\u{2000}\u{2001}\u{2002}\u{2003}\u{2004}\u{2005}\u{2006}"
  + "\u{2007}\u{2008}\u{2009}\u{200a}\u{202f}\u{205f}\u{3000}"

fn pick(chars: Str, choice: u8) -> Char { chars.char_list()[Int(choice) % chars.char_count()] }

test "any run of spaces compares as one plain space, even with invisible marks in it" (
  first: u8,
  rest: List<(Bool, u8)>,
) {
  var gap = "{pick(any_space, first)}"
  for (is_mark, choice) in rest {
    gap.push_char(pick(if is_mark { invisible } else { any_space }, choice))
  }

  cell = "{gap}Water{gap}pumps{gap}2"
  expect kind_of(cell) == kind_of("water pumps 2") and kind_of(cell) != kind_of("waterpumps 2")
  expect parse("name,phase,amps,surge\nWaterpumps 2,A,5,9\nWater pumps 2,A,5,9").find(cell) == 1

  // A name that has a tab is refused for that.
  name = cell.replace("\t", " ")
  expect row_refusal("Water pumps 2,A,5,9\n{name},B,5,9").ends_with("is listed twice")
}
