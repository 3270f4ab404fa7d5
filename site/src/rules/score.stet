// How well an overnight show went.
import ./logbook { Ticks }

// `ticks` is the time on the air up to the last radio that was switched off.
pub data Score { radios: Size = 0, ticks: Ticks = 0 }
