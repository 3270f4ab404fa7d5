// The best scores of the overnight shows that were played lately. This is kept in the browser.
import json { Json }
import ./score { Score }
import ./show_number { ShowNumber }

const shows_kept = 30

pub data Entry { number: ShowNumber, best: Score }
pub Entry is Json

// The show that was recorded last comes first.
pub type Scorebook { pub readonly entries: List<Entry> }
  claim @entries.size <= 30
  // allow(slow-guard): there are 30 at most.
  claim every later in 0..@entries.size {
    every earlier in 0..later { @entries[earlier].number != @entries[later].number }
  }

pub Scorebook is Json

pub fn Scorebook.new() -> Scorebook { Scorebook { entries: [] } }

pub fn Scorebook.best_for(self, number: ShowNumber) -> Score? {
  @entries.first_where(entry => entry.number == number)?.best
}

pub fn Scorebook.record(edit self, number: ShowNumber, score: Score) {
  // This show goes to the top, with the better of its two scores.
  spec earlier = (old self).best_for(number) else score
  claim @entries.first()
    == Entry { number, best: if score.beats(earlier) { score } else { earlier } }

  // Only a quicker win replaces a win, and a win is never passed over for a show that wasn't won.
  claim @best_for(number) is some(best)
    and best.is_won == (earlier.is_won or score.is_won)
    and if earlier.is_won { best == earlier or best.ticks < earlier.ticks }

  // The others keep their scores and their order, and only a 31st drops the last of them.
  spec others = without(old @entries, number)
  claim @entries[1..] == others[..min(others.size, 29)]

  var best = score
  if @entries.find_where(entry => entry.number == number) is some(index) {
    kept = @entries.remove(index).best
    if not score.beats(kept) { best = kept }
  }

  @entries.insert(0, Entry { number, best })
  @entries.truncate(shows_kept)
}

spec fn without(entries: [Entry], number: ShowNumber) -> [Entry] {
  index = entries.find_where(entry => entry.number == number) else return entries
  entries[..index] + entries[index + 1..]
}
