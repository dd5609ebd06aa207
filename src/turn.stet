// A building's place in the rotation. The higher its turn, the sooner it starts.
import big { Nat }
import system

// The operator may write any number, and there has to be one more than that. So it isn't an Int.
pub data Turn { number: Nat = Nat.zero() }

pub fn Turn.is_above(self, other: Turn) -> Bool {
  claim result == (@number.value() > other.number.value())

  @number.compare(other.number) > 0
}

pub fn Turn.plus(self, places: Size) -> Turn {
  claim result.number.value() == @number.value() + places

  Turn { number: @number.add(Nat.from_u64(u64(places))) }
}

pub Turn is Shown {
  fn text(self) -> Text { @number.decimal() }
}

pub Turn is FromText {
  misfit = "must be a whole number from 0 up"

  fn read(text: Str) -> Turn? {
    // As in the list, a whole number may be written as +2 or 2.0.
    (digits, fraction) = text.trim_prefix("+").cut('.')
    if fraction is some(places) and places.bytes.any(digit => digit != '0') { return none }
    Turn { number: try Nat.parse_decimal(digits, system.no_limit) }
  }
}
