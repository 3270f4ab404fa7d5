// Which radios have been switched off. Nothing turns one back on.

// `off_at` has, for each radio, the tick at which it was switched off.
pub type Switches { pub readonly off_at: List<Int?>, pub readonly off_count: Int }
  // Each radio that's off is counted exactly once.
  claim @off_count == @off_at.count(tick => tick is not none)

pub fn Switches.new(radios: Size) -> Switches {
  claim result.off_at.size == radios and result.off_count == 0

  Switches { off_at: List.filled(radios, none), off_count: 0 }
}

pub fn Switches.is_on(self, radio: Int) -> Bool { @off_at[radio] is none }

// When the latest radio went off, or 0 while they're all on.
pub fn Switches.last_tick(self) -> Int {
  claim every off_at in @off_at {
    if off_at is some(tick) { tick <= result }
  }

  claim if @off_count == 0 { result == 0 } else { @off_at.has(result) }

  @off_at.filter_map(tick => tick).max() else 0
}

pub fn Switches.are_all_off(self) -> Bool {
  // Sliding over one switch again and again never stands in for a radio that's still playing.
  claim result == every tick in @off_at { tick is not none }

  @off_count == @off_at.size
}

pub fn Switches.turn_off(edit self, radio: Int, tick: Int) {
  require 0 <= radio < @off_at.size
  claim @off_at.size == old @off_at.size
  claim @off_at[radio] == ((old @off_at[radio]) else tick)
  claim every other in 0..@off_at.size { other == radio or @off_at[other] == (old @off_at)[other] }

  if not @is_on(radio) { return }
  @off_at[radio] = tick
  @off_count += 1
}

// Every radio that was off in `earlier` is still off, from the same tick.
pub spec fn stay_off(earlier: Switches, later: Switches) -> Bool {
  later.off_at.size == earlier.off_at.size and every radio in 0..earlier.off_at.size {
    earlier.off_at[radio] is none or later.off_at[radio] == earlier.off_at[radio]
  }
}
