// A call moves on in equal steps, so that it goes the same way on every screen.

pub type Ticks = Int where it >= 0

pub const ticks_a_second = 60
pub const tick_seconds = 1.0 / F64(ticks_a_second)

pub fn seconds_in(ticks: Int) -> F64 { F64(ticks) / F64(ticks_a_second) }

// This rounds up to a tenth of a second, so a time that misses a target never seems to meet it.
pub fn clock(ticks: Int) -> Text {
  tenths = ticks.ceil_div(ticks_a_second / 10)
  "{tenths / 10}.{tenths % 10} s"
}

expect clock(900) == "15.0 s" and clock(901) == "15.1 s"
