import icons { Icon }
import widgets/tabs
import ./commands
import ./game
import ./keys
import ./speaker
import ./views/cards { PauseCard, ResultCard }
import ./views/desk { Caption, Introduction }
import ./views/dials { Dials, ShowDials }
import ./views/help { Help }
import ./views/masthead { Masthead }
import ./views/stage { Stage }
import ./views/tape_player { TapePlayer }

with speaker.Cable = speaker.ToAudioThread {}

view Page() {
  <div class="studio dark" on.keydown={keys.press(event)} on.keyup={keys.release(event)}>
    <Masthead/>
    if commands.is_help_open { <Help/> }
    if speaker.is_unavailable {
      <p class="alert warning">
        "This browser can't make the sound here, which needs https. You can still play by eye."
      </p>
    } else if speaker.is_interrupted {
      <p class="alert warning">
        "The sound was interrupted. To try it again, pause and then go on."
      </p>
    }
    <main><tabs.Panel id="lines"><Scene/><Desk/></tabs.Panel></main>
    <Dials
      caller={game.caller}
      call={game.call}
      lamp={game.phase.lamp}
      is_lit={game.phase == :on_air}
    >
      if game.is_overnight {
        <ShowDials broadcast={game.broadcast}/>
      }
    </Dials>
  </div>
}

view Scene() {
  <div id="scene" class="scene" tabindex="-1">
    <Stage caller={game.caller} call={game.call} is_dark={game.is_dark}/>
    if game.phase == :paused { <PauseCard/> }
  </div>
}

view Desk() {
  <div class="desk">
    if game.phase == :waiting {
      <Introduction caller={game.caller}/>
    } else {
      <Caption caller={game.caller} call={game.call}/>
    }
    if game.phase == :ended and game.call.ending is some(ending) {
      <ResultCard outcome={ending.outcome}/>
    }
    if game.phase == :replaying { <TapePlayer/> }
    if game.phase == :on_air {
      <button on.click={game.pause()}><Icon name={icons.pause}/>"Hold"</button>
    }
  </div>
}
