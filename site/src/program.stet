// What the player has chosen: a caller's own line, or an overnight show.
import ./callers/lineup { callers }
import ./overnight/bill { callers_for }
import ./rules/caller { Caller }
import ./rules/show_number { ShowNumber }

// A line goes by its caller's place in the lineup.
pub type Program = line(Int) | show(ShowNumber)

// Its callers, in order.
pub fn Program.bill(self) -> List<Caller> {
  match self {
    :line(line) => [callers[line]]
    :show(number) => callers_for(number)
  }
}

// The last line has none after it, and doesn't lead on to the overnight show.
pub fn Program.next_line(self) -> Program? {
  if self is :line(line) and line + 1 < callers.size { Program.line(line + 1) } else { none }
}

test "each line but the last leads on to the next" {
  expect Program.line(0).next_line() == Program.line(1)
  expect Program.line(3).next_line() == Program.line(4)
  expect Program.line(4).next_line() is none and Program.show(1).next_line() is none
}
