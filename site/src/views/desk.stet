// The strip under the house. It introduces the caller, and then has the captions.
import icons { Icon }
import ../booking
import ../game
import ../records
import ../rules/call { Call }
import ../rules/caller { Caller }
import ../rules/show_size { calls_in_show }
import ./past_shows { PastShows }

pub view Introduction(caller: Caller) {
  var is_listing = false

  is_booking = game.is_overnight and not game.has_begun

  <form
    class="introduction"
    class.booking={is_booking}
    on.submit={if is_booking { booking.take_first_call() } else { game.take_call() }}
  >
    <div>
      <h2>"{caller.name} is on the line, and so are her {caller.house.radios.size} radios."</h2>
      if not game.is_overnight {
        <p>{caller.tip}</p>
      } else if not is_booking {
        <p>
          "This is call {game.call_index + 1} of {calls_in_show}, and the engineer starts her {game.call.lift} dB up."
        </p>
      } else if booking.is_refused {
        <p class="refusal" role="alert">"A show's number is a whole number from 1 to 99999999."</p>
      } else {
        <p>"Five calls in the dark, to one host. Follow the marks, and shelter."</p>
      }
      <p class="hint with-keys">
        "Steer with the arrow keys or W A S D, or hold the mouse where she should go."
      </p>
      <p class="hint with-touch">"To steer, drag a finger anywhere on the house."</p>
    </div>
    if is_booking {
      <label>
        "Show number"
        <input
          inputmode="numeric"
          autocomplete="off"
          aria-invalid={booking.is_refused}
          value={booking.typed}
          on.input={booking.retype(value)}
        />
      </label>
    }
    <button class="primary" autofocus>
      <Icon name={icons.phone_call}/>
      "Take the call"
    </button>
    if is_booking {
      <button type="button" on.click={@is_listing = true}>
        <Icon name={icons.trophy}/>"Past shows"
      </button>
    }
  </form>
  if @is_listing {
    <PastShows
      entries={records.scorebook.entries}
      on.choose={
        @is_listing = false
        booking.offer(value)
      }
      on.close={@is_listing = false}
    />
  }
}

// The words leave ghosts behind them as the echo swells.
pub view Caption(caller: Caller, call: Call) {
  <div class="caption" style.--swell={call.feedback.swell().round_to(2)}>
    if caller.speech_in(call) is some(speech) {
      <b>
        if speech.sentence.speaker == :host { "Host" } else { {caller.name} }
      </b>
      <p>{speech.said_so_far()}</p>
    } else {
      <b>"Off air"</b>
      <p>"Click."</p>
    }
  </div>
}
