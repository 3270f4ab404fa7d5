import icons { Icon }
import widgets/tabs
import ./controls
import ./game
import ./speaker
import ./views/cards { PauseCard, ResultCard }
import ./views/desk { Caption, Introduction }
import ./views/dials { Dials }
import ./views/stage { Stage }
import ./views/switchboard { Switchboard }
import ./views/tape { TapePlayer }

view Page() {
  <div
    class="studio dark"
    on.keydown={if game.phase is :on_air | :ended { controls.hold_key(event) }}
    on.keyup={controls.release_key(event)}
  >
    <header class="masthead">
      <h1>"Turn Your Radio Down"</h1>
      <Switchboard/>
      <label class="volume">
        <Icon name={if speaker.volume == 0 { icons.volume_x } else { icons.volume_2 }}/>
        <input
          type="range"
          aria-label="Volume"
          min="0"
          max="100"
          step="5"
          value={speaker.volume}
          on.input={speaker.set_volume(value)}
        />
      </label>
    </header>
    if speaker.is_unavailable {
      <p class="alert warning">
        "This browser can't make the sound here, which needs https. You can still play by eye."
      </p>
    }
    <main><tabs.Panel id="lines"><Scene/><Desk/></tabs.Panel></main>
    <Dials
      caller={game.caller}
      call={game.call}
      lamp={game.phase.lamp}
      is_lit={game.phase == :on_air}
    />
  </div>
}

view Scene() {
  <div class="scene">
    <Stage caller={game.caller} call={game.call} outfit={game.line}/>
    if game.phase == :paused { <PauseCard/> }
    if game.phase == :ended and game.call.ending is some(ending) {
      <ResultCard outcome={ending.outcome}/>
    }
  </div>
}

view Desk() {
  <div class="desk">
    if game.phase == :waiting {
      <Introduction caller={game.caller}/>
    } else {
      <Caption caller={game.caller} call={game.call}/>
    }
    if game.phase == :replaying { <TapePlayer/> }
    if game.phase == :on_air {
      <button on.click={game.pause()}><Icon name={icons.pause}/>"Hold"</button>
    }
  </div>
}
