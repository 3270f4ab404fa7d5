// One call to the show, a tick at a time.
import ./door { Door }
import ./echo { Echo, are_heard, gain_of, listen }
import ./feedback { Feedback }
import ./geometry { Vector }
import ./house { House }
import ./socks { Body, Footing, body_radius }
import ./switches { Switches, stay_off }
import ./ticks { seconds_in, ticks_a_second }
import ./torch { is_in_sight }

pub const ticks_until_news = 90 * ticks_a_second

// The engineer keeps turning her up, so nowhere is safe for ever.
const decibels_added_a_second = 0.08

const switch_reach = body_radius + 30.0

// How many more ticks of howl the host will put up with.
pub const full_patience = 4 * ticks_a_second
pub type Patience = Int where 0 <= it <= full_patience

pub type Outcome = cleared | cut_off | out_of_time
pub data Ending { outcome: Outcome, tick: Int }

pub type Call {
  pub readonly tick: Int,
  pub readonly body: Body,
  pub readonly doors: List<Door?>,
  pub readonly switches: Switches,
  // Whether her torch has found each radio. That only shows while the lights are out.
  pub readonly found: List<Bool>,
  pub readonly echoes: List<Echo?>,
  pub readonly feedback: Feedback,
  pub readonly patience: Patience,
  // How many decibels up the engineer started her.
  pub readonly lift: Int,
  pub readonly ending: Ending? = none,
  // These are the speeds at which she hit something during the last tick.
  pub readonly wall_bump: F64 = 0.0,
  pub readonly door_bump: F64 = 0.0,
}
  // She never wins while a radio is playing.
  claim if @ending is some(Ending { outcome: :cleared, .. }) {
    every tick in @switches.off_at { tick is not none }
  }

pub fn Call.new(house: House, patience: Patience = full_patience, lift: Int = 0) -> Call {
  claim are_heard(result.echoes, house, result.doors, result.switches, result.body.position)
  claim result.switches.off_at == List.filled(house.radios.size, none)
  claim result.found == List.filled(house.radios.size, false)
  claim result.tick == 0 and result.feedback.howled_ticks == 0 and result.ending is none
  claim result.patience == patience and result.lift == lift

  doors = house.doorways.map(Door.hung_in)
  switches = Switches(house.radios.size)
  echoes = listen(house, doors, switches, house.start)
  Call {
    tick: 0,
    body: Body { position: house.start },
    doors,
    switches,
    found: List.filled(house.radios.size, false),
    echoes,
    feedback: Feedback(),
    patience,
    lift,
  }
}

// Once the call has an ending, she coasts to a stop while the last words are said.
pub fn Call.step(edit self, house: House, steering: Vector) {
  // The echo follows the doors, the switches and the phone as they stand after this tick.
  claim are_heard(@echoes, house, @doors, @switches, @body.position)
  claim stay_off(old @switches, @switches)
  claim if old @ending is some(ending) { @ending == ending and @switches == old @switches }
  claim @tick == old @tick + 1
  claim if old @ending is none {
    every radio in 0..@switches.off_at.size { is_pressed_by_her(radio, old @switches, self, house) }
  }

  claim if old @ending is none { @ending == ending_due(self) }

  // The meter goes by the new echoes. If she's cut off at this tick, they've since been silenced.
  claim if @is_connected() == old @is_connected() {
    identical(@feedback, (old @feedback).gone_round(@loop_gain()))
  }

  // Every tick of howl is counted, even the one at which she's cut off.
  claim @feedback.howled_ticks
    == old @feedback.howled_ticks + (if @feedback.is_howling() { 1 } else { 0 })

  claim @patience
    == if old @ending is none { patience_due(old @patience, self) } else { old @patience }

  // While the call goes on, no tick of howl goes unpaid for, even if he began with no patience.
  claim if @ending is none {
    @patience + @feedback.howled_ticks == old @patience + old @feedback.howled_ticks
  }

  claim @lift == old @lift
  claim every index, radio in house.radios {
    @found.get(index)
      == ((old @found).get(index) == true or is_in_sight(radio, @body.position, house))
  }

  is_live = @ending is none
  @tick += 1
  @move(house, if is_live { steering } else { Vector {} })
  @look_round(house)
  if is_live { @press_switches(house) }
  @echoes = listen(house, @doors, @switches, @body.position)
  @feedback.go_round(@loop_gain())
  if not is_live { return }
  if @feedback.is_howling() { @patience = max(@patience - 1, 0) }
  outcome = @outcome() else return
  @ending = Ending { outcome, tick: @tick }
  if outcome == :cleared and @feedback.howled_ticks == 0 {
    @patience = min(@patience + ticks_a_second, full_patience)
  }
}

// A tick of howl costs a tick of patience, and a win without any gives back a second, up to four.
spec fn patience_due(earlier: Int, call: Call) -> Int {
  if call.feedback.is_howling() { return max(earlier - 1, 0) }
  is_clean_win = call.ending?.outcome == :cleared and call.feedback.howled_ticks == 0
  if is_clean_win { min(earlier + 60, 4 * 60) } else { earlier }
}

// A radio that was on goes off at this tick if she's within 60 cm of its switch, and not otherwise.
// The number is written again here, so that changing her reach by mistake breaks the proof.
spec fn is_pressed_by_her(radio: Int, earlier: Switches, call: Call, house: House) -> Bool {
  is_in_reach =
    house.radios.get(radio) is some(set) and set.switch.distance_to(call.body.position) <= 60.0
  if earlier.off_at.get(radio) is some(none) {
    call.switches.off_at.get(radio) is some(off_at)
      and if is_in_reach { off_at == call.tick } else { off_at is none }
  }
}

// The last switch wins the call, even at the very tick when the host or the news would have ended
// it. However little patience he has, he only hangs up on a howl.
spec fn ending_due(call: Call) -> Ending? {
  tick = call.tick
  if every off_at in call.switches.off_at { off_at is not none } {
    return Ending { outcome: :cleared, tick }
  }

  if call.feedback.is_howling() and call.patience == 0 { return Ending { outcome: :cut_off, tick } }
  if tick >= 90 * 60 { return Ending { outcome: :out_of_time, tick } }
  none
}

// Walls come last, so that a door can't push her into one.
fn Call.move(edit self, house: House, steering: Vector) {
  is_on_rug = house.rugs.any(rug => rug.has(@body.position))
  @body.slide(steering, if is_on_rug { Footing.rug } else { Footing.polish })
  @door_bump = 0.0
  for index, way in house.doorways {
    if edit @doors[index] is some(door) {
      door.swing()
      @door_bump = max(@door_bump, door.meet(way, edit @body))
    }
  }

  @wall_bump = @body.bounce_off(house.obstacles())
}

fn Call.look_round(edit self, house: House) {
  for index, radio in house.radios {
    @found[index] = @found[index] or is_in_sight(radio, @body.position, house)
  }
}

fn Call.press_switches(edit self, house: House) {
  for index, radio in house.radios {
    invariant stay_off(old @switches, @switches)

    if radio.switch.distance_to(@body.position) <= switch_reach { @switches.turn_off(index, @tick) }
  }
}

fn Call.outcome(self) -> Outcome? {
  if @switches.are_all_off() { return :cleared }
  if @feedback.is_howling() and @patience == 0 { return :cut_off }
  if @tick >= ticks_until_news { return :out_of_time }
  none
}

pub fn Call.is_connected(self) -> Bool { @ending?.outcome is none | some(:cleared) }

// The clock stops at the ending.
pub fn Call.ticks_taken(self) -> Int { @ending?.tick else @tick }

// How much of what goes out on the air comes back through this radio.
pub fn Call.gain_from(self, radio: Int) -> F64 {
  spec is_lost = @ending?.outcome is some(:cut_off | :out_of_time)
  claim if not is_lost and @echoes.get(radio) is some(some(heard)) {
    identical(result, heard.gain * @boost())
  } else {
    result == 0.0
  }

  echo = @echoes[radio] else return 0.0
  if not @is_connected() { return 0.0 }
  echo.gain * @boost()
}

// How far the engineer has turned her up.
pub fn Call.boost(self) -> F64 {
  gain_of(F64(@lift) + decibels_added_a_second * seconds_in(@tick))
}

// The radios are out of step with each other, so it's their powers that add up.
pub fn Call.loop_gain(self) -> F64 {
  var power = 0.0
  for radio in 0..@echoes.size { power += @gain_from(radio).powi(2) }
  power.sqrt()
}
