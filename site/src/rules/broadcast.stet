// Calls that go out one after another, to the same host. An overnight show's broadcast has five,
// and a caller's own line has one.
import ./call { Call }
import ./echo { are_heard }
import ./geometry { Vector }
import ./house { House }
import ./score { Score }
import ./show_size { calls_in_show }
import ./switches { Switches, stay_off }
import ./ticks { ticks_a_second }

const ring_back_patience = 2 * ticks_a_second

pub type Broadcast {
  pub readonly call: Call,
  // The radios that have been scored in this house, in any try, each with the time on the air when
  // it was.
  scored: Switches,
  // The same for each house before this one.
  earlier: List<Switches> = [],
  // Each try counts up to its ending.
  ticks_on_air: Int = 0,
  ring_backs: Int = 0,
  // How long the broadcast is so far, with each call's last words.
  pub readonly tick: Int = 0,
}
  // She never leaves a house with a radio playing.
  claim every switches in @earlier {
    every off_at in switches.off_at { off_at is not none }
  }
  // The engineer starts each call a decibel higher than the last.
  claim @call.lift == @earlier.size
  // A show has one ring back at most.
  claim 0 <= @ring_backs <= 1
  // Every radio that's off has been scored, and only a ring back turns one of those on again.
  claim @scored.off_at.size == @call.switches.off_at.size
  claim every radio in 0..@scored.off_at.size {
    @call.switches.is_on(radio) == @scored.is_on(radio)
      or (@call.switches.is_on(radio) and @ring_backs == 1)
  }

pub fn Broadcast.new(house: House) -> Broadcast {
  claim is_fresh(result.call, house) and result.call.patience == 4 * 60
  claim result.earlier.is_empty() and radios_off(result) == 0
  claim result.ring_backs == 0 and result.ticks_on_air == 0

  Broadcast { call: Call(house), scored: Switches(house.radios.size) }
}

// Which call this is, from 0.
pub fn Broadcast.call_index(self) -> Int { @earlier.size }

// Which try this is, from 0, counting through all the calls.
pub fn Broadcast.try_index(self) -> Int { @call_index() + @ring_backs }

pub fn Broadcast.step(edit self, house: House, steering: Vector) {
  claim are_heard(@call.echoes, house, @call.doors, @call.switches, @call.body.position)
  claim @earlier == old @earlier and stay_off(old @call.switches, @call.switches)
  claim @ring_backs == old @ring_backs
  claim @ticks_on_air == old @ticks_on_air + (if old @call.ending is none { 1 } else { 0 })

  // A radio is scored when it first goes off, and keeps that time.
  claim stay_off(old @scored, @scored)
  claim every radio in 0..@scored.off_at.size {
    if (old @scored).is_on(radio) {
      @scored.off_at[radio] == if @call.switches.is_on(radio) { none } else { some(@ticks_on_air) }
    }
  }

  if @call.ending is none { @ticks_on_air += 1 }
  @call.step(house, steering)
  for radio, off_at in @call.switches.off_at {
    if off_at is not none { @scored.turn_off(radio, @ticks_on_air) }
  }

  @tick += 1
}

// This and `can_ring_back` are for a show. A line's one call is never followed by another.
pub fn Broadcast.has_next_call(self) -> Bool {
  @call.ending?.outcome == :cleared and @call_index() + 1 < calls_in_show
}

pub fn Broadcast.go_on_to(edit self, house: House) {
  require @call.ending?.outcome == :cleared
  claim is_fresh(@call, house) and @call.patience == old @call.patience
  claim @earlier == old @earlier + [old @scored] and @ticks_on_air == old @ticks_on_air
  claim @ring_backs == old @ring_backs and @scored.off_count == 0

  // Changing houses neither drops a radio from the score nor counts one again.
  claim radios_off(self) == radios_off(old self)

  @earlier.push(@scored)
  @scored = Switches(house.radios.size)
  @call = Call(house, patience: @call.patience, lift: @earlier.size)
}

pub fn Broadcast.can_ring_back(self) -> Bool {
  @call.ending?.outcome == :cut_off and @ring_backs == 0
}

// The same call begins again, in the same house.
pub fn Broadcast.ring_back(edit self, house: House) {
  require @can_ring_back() and house.radios.size == @scored.off_at.size
  claim is_fresh(@call, house) and @call.patience == 2 * 60 and @call.lift == old @call.lift
  claim @call.feedback.howled_ticks == 0 and not @call.found.has(true)
  claim identical(self, Broadcast { ..old self, call: @call, ring_backs: 1 })

  // The player loses nothing by it.
  claim if (old self).score() returns before { @score() == before }

  @call = Call(house, patience: ring_back_patience, lift: @call.lift)
  @ring_backs += 1
}

// Every radio is on and heard, and the clock is at zero.
spec fn is_fresh(call: Call, house: House) -> Bool {
  call.tick == 0
    and call.ending is none
    and call.switches.off_at == List.filled(house.radios.size, none)
    and are_heard(call.echoes, house, call.doors, call.switches, call.body.position)
}

pub fn Broadcast.score(self) -> Score {
  claim result.radios == radios_off(self)

  // Nobody scores more radios than the houses so far have had.
  claim result.radios <= @earlier.sum(it => it.off_at.size) + @call.switches.off_at.size

  // The time is that of the radio that was scored last, or 0.
  claim is_scored_by(@scored, result.ticks)
  claim every switches in @earlier { is_scored_by(switches, result.ticks) }
  claim result.ticks == 0
    or @scored.off_at.has(result.ticks)
    or any switches in @earlier { switches.off_at.has(result.ticks) }

  // A show is won when its fifth house is cleared, and so never with a radio playing.
  claim result.is_won == (@earlier.size == 4 and @call.ending?.outcome == :cleared)
  claim if result.is_won {
    every off_at in @call.switches.off_at { off_at is not none }
  }

  Score {
    radios: @earlier.sum(it => it.off_count) + @scored.off_count,
    ticks: max(@earlier.map(it => it.last_tick()).max() else 0, @scored.last_tick()),
    is_won: @call_index() + 1 == calls_in_show and @call.ending?.outcome == :cleared,
  }
}

spec fn is_scored_by(switches: Switches, tick: Int) -> Bool {
  every off_at in switches.off_at { (off_at else 0) <= tick }
}

spec fn radios_off(broadcast: Broadcast) -> Int {
  broadcast.earlier.sum(count_off) + count_off(broadcast.scored)
}

spec fn count_off(switches: Switches) -> Int { switches.off_at.count(tick => tick is not none) }
