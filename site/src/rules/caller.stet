// Someone who rings the show, and how well her call went.
import ./call { Call }
import ./house { House }
import ./script { Script, Speech }
import ./ticks { ticks_a_second }

pub data Caller {
  key name: Text,
  tip: Text,
  // The pitch of her voice, in hertz.
  pitch: F64,
  outfit: Outfit,
  par_seconds: Int,
  house: House,
  script: Script,
}

// The colors that she's drawn in.
pub data Outfit { gown: Literal, hair: Literal, skin: Literal }

pub fn Caller.speech_in(self, call: Call) -> Speech? { @script.speech_at(call.tick, call.ending) }

pub type Star = all_off | no_howl | in_time

pub fn Caller.stars_for(self, call: Call) -> List<Star> {
  spec is_won = call.ending?.outcome == :cleared
  claim result.has(:all_off) == is_won
  claim result.has(:no_howl) == (is_won and call.feedback.howled_ticks == 0)
  claim result.has(:in_time)
    == (is_won and call.ending is some(end) and end.tick <= @par_seconds * 60)

  // The logbook counts them, so none may be there twice.
  claim every later in 0..result.size {
    every earlier in 0..later { result[earlier] != result[later] }
  }

  if call.ending?.outcome != :cleared { return [] }
  Star.all.filter(star => match star {
    :all_off => true
    :no_howl => call.feedback.howled_ticks == 0
    :in_time => call.ticks_taken() <= @par_seconds * ticks_a_second
  })
}
