// A building's place in the rotation. The higher its turn, the more recently it was left dark.
import big { Nat }
import scalars
import system

// The operator may write any number, and there has to be one more than that. So it isn't an Int.
pub data Turn { number: Nat = Nat.zero() }

pub fn Turn.is_above(self, other: Turn) -> Bool { @number.compare(other.number) > 0 }

pub fn Turn.next(self) -> Turn {
  claim result.number.value() == @number.value() + 1

  Turn { number: @number.add(Nat.from_u64(1)) }
}

pub Turn is Shown {
  fn text(self) -> Text { @number.decimal() }
}

pub Turn is FromText {
  misfit = "must be a whole number from 0 up"

  fn read(text: Str) -> Turn? {
    // This allows what the list's numbers do, such as 2.0.
    if scalars.int(text) is some(small) { return Turn { number: Nat.from_u64(try u64.of(small)) } }
    Turn { number: try Nat.parse_decimal(text, system.no_limit) }
  }
}
