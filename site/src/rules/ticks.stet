// A call moves on in equal steps, so that it goes the same way on every screen.

pub const ticks_a_second = 60
pub const tick_seconds = 1.0 / F64(ticks_a_second)

pub fn seconds_in(ticks: Int) -> F64 { F64(ticks) / F64(ticks_a_second) }
