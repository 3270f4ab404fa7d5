// The strip under the house. It introduces the caller, and then has the captions.
import icons { Icon }
import ../game
import ../rules/call { Call }
import ../rules/caller { Caller }

pub view Introduction(caller: Caller) {
  <div class="introduction">
    <div>
      <h2>"{caller.name} is on the line, and so are her {caller.house.radios.size} radios."</h2>
      <p>{caller.tip}</p>
      <p class="hint with-keys">
        "Steer with the arrow keys or W A S D, or hold the mouse where she should go."
      </p>
      <p class="hint with-touch">"To steer, drag a finger anywhere on the house."</p>
    </div>
    <button class="primary" autofocus on.click={game.take_call()}>
      <Icon name={icons.phone_call}/>
      "Take the call"
    </button>
  </div>
}

// The words leave ghosts behind them as the echo swells.
pub view Caption(caller: Caller, call: Call) {
  <div class="caption" style.--swell={call.feedback.swell().round_to(2)}>
    if caller.speech_in(call) is some(speech) {
      <b>
        if speech.line.speaker == :host { "Host" } else { {caller.name} }
      </b>
      <p>{speech.said_so_far()}</p>
    } else {
      <b>"Off air"</b>
      <p>"Click."</p>
    }
  </div>
}
