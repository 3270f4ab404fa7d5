// How well an overnight show went.
import ./show_size { radios_in_show }
import ./ticks { Ticks, clock }

// `ticks` is the time on the air up to the last radio that was switched off. After a ring back, a
// show can score every radio and still be lost.
pub data Score { radios: Size, ticks: Ticks, is_won: Bool = false }
  where not is_won or radios == radios_in_show

// A score that was saved without `is_won` is a win just when it has every radio. This isn't a new
// version of the record, since an older page that's still open would then throw all the scores
// away.
pub data SavedScore { radios: Size, ticks: Ticks, is_won: Bool? = none }

pub Score is StandIn {
  fn stand_in(self) -> SavedScore {
    SavedScore { radios: @radios, ticks: @ticks, is_won: @is_won }
  }

  fn from_stand_in(take saved: SavedScore) -> Score? {
    is_won = saved.radios == radios_in_show and saved.is_won != false
    Score { radios: saved.radios, ticks: saved.ticks, is_won }
  }
}

pub fn Score.beats(self, other: Score) -> Bool {
  claim if @is_won != other.is_won {
    result == @is_won
  } else {
    result == (@radios > other.radios or (@radios == other.radios and @ticks < other.ticks))
  }

  (@is_won, @radios, other.ticks) > (other.is_won, other.radios, @ticks)
}

pub fn Score.in_words(self) -> Text {
  tally = "{@radios.with_noun("radio", "radios")} in {clock(@ticks)}"
  if @is_won { "a win with {tally}" } else { tally }
}
