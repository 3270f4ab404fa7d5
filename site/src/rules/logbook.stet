// The best that each caller has done. This is kept in the browser.
import json { Json }
import ./ticks { Ticks }

pub type StarCount = Int where 1 <= it <= 3

// The two may come from different calls.
pub data Best { stars: StarCount, ticks: Ticks }
pub Best is Json

pub data Logbook { by_caller: Map<Text, Best> = Map() }
pub Logbook is Json

pub fn Logbook.add(edit self, caller: Str, latest: Best) {
  // A worse call never spoils her record, and no call touches another caller's.
  spec earlier = (old @by_caller).get(caller) else latest
  claim @by_caller.get(caller) is some(kept)
    and kept.stars == max(earlier.stars, latest.stars)
    and kept.ticks == min(earlier.ticks, latest.ticks)
  claim every other: Text {
    other == caller or @by_caller.get(other) == (old @by_caller).get(other)
  }

  edit best = @by_caller.get_or_insert(caller, latest)
  best.stars = max(best.stars, latest.stars)
  best.ticks = min(best.ticks, latest.ticks)
}

test "the most stars and the shortest time are each kept" {
  var logbook = Logbook {}
  logbook.add("Doris", Best { stars: 3, ticks: 800 })
  logbook.add("Doris", Best { stars: 2, ticks: 700 })
  logbook.add("Doris", Best { stars: 1, ticks: 2000 })
  logbook.add("Marge", Best { stars: 1, ticks: 100 })
  expect logbook.by_caller.get("Doris") == Best { stars: 3, ticks: 700 }
}
