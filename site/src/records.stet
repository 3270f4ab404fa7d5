// The stars and the scores that the browser remembers.
import storage
import ./rules/call { Call }
import ./rules/caller { Caller }
import ./rules/logbook { Best, Logbook }
import ./rules/score { Score }
import ./rules/scorebook { Scorebook }
import ./rules/show_number { ShowNumber }

live saved_stars = storage.slot("logbook", Logbook {})
pub live bests = @saved_stars.value.by_caller

live saved_scores = storage.slot("scorebook", Scorebook())
pub live scorebook = @saved_scores.value

pub fn save_stars(caller: Caller, call: Call) {
  stars = caller.stars_for(call).size
  if stars == 0 { return }
  (name, latest) = (caller.name, Best { stars, ticks: call.ticks_taken() })
  @saved_stars.change(it => it.add(name, latest))
}

pub fn save_score(number: ShowNumber, score: Score) {
  @saved_scores.change(it => it.record(number, score))
}
