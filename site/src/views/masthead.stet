import icons { Icon }
import ../commands
import ../speaker
import ./switchboard { Switchboard }

pub view Masthead() {
  <header class="masthead">
    <h1>"Turn Your Radio Down"</h1>
    <Switchboard/>
    <label class="volume">
      <Icon name={if speaker.volume == 0 { icons.volume_x } else { icons.volume_2 }}/>
      <input
        type="range"
        aria-label="Volume"
        min="0"
        max="100"
        step="5"
        value={speaker.volume}
        on.input={speaker.set_volume(value)}
      />
    </label>
    <button class="ghost icon" aria-label="How to play" on.click={commands.open_help()}>
      <Icon name={icons.circle_question_mark}/>
    </button>
  </header>
}
