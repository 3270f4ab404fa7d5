// How well an overnight show went.
import json { Json }
import ./logbook { Ticks }
import ./ticks { clock }

// `ticks` is the time on the air up to the last radio that was switched off.
pub data Score { radios: Size, ticks: Ticks }
pub Score is Json

pub fn Score.beats(self, other: Score) -> Bool {
  claim result == (@radios > other.radios or (@radios == other.radios and @ticks < other.ticks))

  (@radios, other.ticks) > (other.radios, @ticks)
}

pub fn Score.in_words(self) -> Text { "{@radios.with_noun("radio", "radios")} in {clock(@ticks)}" }
