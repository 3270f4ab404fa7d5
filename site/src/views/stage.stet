// The house and all that's in it. What stays still has layers of its own, so it's only painted
// once.
import ../controls
import ../rules/call { Call }
import ../rules/caller { Caller }
import ../rules/house { plot_height, plot_width }
import ./dark { Darkness, Marks }
import ./figure { Figure }
import ./fixtures { RadioSet, SwingDoor }
import ./floors { Floors }
import ./furniture { Furnishings }
import ./rays { Rays }
import ./ripples { Ripples }

pub view Stage(caller: Caller, call: Call, is_dark: Bool) {
  house = caller.house

  <div
    class="plan"
    class.lights-out={is_dark}
    style.--across={(call.body.position.x / plot_width).round_to(4)}
    on.pointerdown={controls.press_pointer(event)}
    on.pointermove={controls.move_pointer(event)}
    on.pointerup={controls.release_pointer(event)}
    on.pointercancel={controls.release_pointer(event)}
  >
    <svg viewBox="0 0 {plot_width} {plot_height}" aria-hidden="true"><Floors house={house}/></svg>
    if is_dark {
      <svg viewBox="0 0 {plot_width} {plot_height}" aria-hidden="true">
        <Darkness house={house} her={call.body.position}/>
      </svg>
    }
    <Ripples/>
    <svg class="furnishings" viewBox="0 0 {plot_width} {plot_height}" aria-hidden="true">
      <Furnishings house={house}/>
    </svg>
    <svg viewBox="0 0 {plot_width} {plot_height}" role="img" aria-label="{caller.name}'s house">
      <Rays call={call} is_dark={is_dark}/>
      for index, way in house.doorways key index {
        if call.doors[index] is some(door) { <SwingDoor way={way} door={door}/> }
      }
      for index, radio in house.radios key index {
        if is_dark and not call.found[index] { continue }
        <RadioSet radio={radio} is_on={call.switches.is_on(index)}/>
      }
      <Figure
        body={call.body}
        outfit={caller.outfit}
        is_talking={is_talking(caller, call)}
        alarm={call.feedback.swell()}
      />
      if is_dark { <Marks call={call}/> }
    </svg>
    <div class="howl" style.opacity={call.feedback.swell().powi(5).round_to(2)}></div>
  </div>
}

fn is_talking(caller: Caller, call: Call) -> Bool {
  speech = caller.speech_in(call) else return false
  speech.sentence.speaker == :caller and speech.letter() is some('a' | 'e' | 'i' | 'o' | 'u')
}
