// The broadcast as it stood at each tick, which is what a replay is made from.
import ./rules/broadcast { Broadcast }

pub var moments = List<Broadcast>()
pub live last_tick = @moments.size - 1

pub fn start_with(take first: Broadcast) { @moments = [first] }
pub fn add(take moment: Broadcast) { @moments.push(moment) }

// Winding stops at either end.
pub fn at(tick: Int) -> Broadcast { @moments[tick.clamp(0, @last_tick)] }
