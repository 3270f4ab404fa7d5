// Calls that go out one after another, to the same host. The overnight show has five, and each line
// is a show of one.
import ./call { Call }
import ./echo { are_heard }
import ./geometry { Vector }
import ./house { House }
import ./score { Score }
import ./switches { Switches, stay_off }

pub type Show {
  pub readonly call: Call,
  // The radios that have been scored in this house, each with the time on the air when it was.
  scored: Switches,
  // The same for each house before this one.
  earlier: List<Switches> = [],
  // Each call counts up to its ending.
  ticks_on_air: Int = 0,
  // How long the broadcast is so far, with each call's last words.
  pub readonly tick: Int = 0,
}
  // She never leaves a house with a radio playing.
  claim every switches in @earlier {
    every off_at in switches.off_at { off_at is not none }
  }
  // The engineer starts each call a decibel higher than the last.
  claim @call.lift == @earlier.size
  // Every radio that's off has been scored.
  claim @scored.off_at.size == @call.switches.off_at.size
  claim every radio in 0..@scored.off_at.size {
    @call.switches.is_on(radio) == @scored.is_on(radio)
  }

pub fn Show.new(house: House) -> Show {
  claim is_fresh(result.call, house) and result.call.patience == 4 * 60
  claim result.earlier.is_empty() and radios_off(result) == 0

  Show { call: Call(house), scored: Switches(house.radios.size) }
}

// Which call this is, from 0.
pub fn Show.turn(self) -> Int { @earlier.size }

pub fn Show.step(edit self, house: House, steering: Vector) {
  claim are_heard(@call.echoes, house, @call.doors, @call.switches, @call.body.position)
  claim @earlier == old @earlier and stay_off(old @call.switches, @call.switches)
  claim @ticks_on_air == old @ticks_on_air + (if old @call.ending is none { 1 } else { 0 })

  // A radio is scored when it first goes off, and keeps that time.
  claim stay_off(old @scored, @scored)
  claim every radio in 0..@scored.off_at.size {
    if (old @scored).is_on(radio) {
      @scored.off_at[radio] == if @call.switches.is_on(radio) { none } else { some(@ticks_on_air) }
    }
  }

  if @call.ending is none { @ticks_on_air += 1 }
  @call.step(house, steering)
  for radio, off_at in @call.switches.off_at {
    if off_at is not none { @scored.turn_off(radio, @ticks_on_air) }
  }

  @tick += 1
}

pub fn Show.go_on_to(edit self, house: House) {
  require @call.ending?.outcome == :cleared
  claim is_fresh(@call, house) and @call.patience == old @call.patience
  claim @earlier == old @earlier + [old @scored] and @ticks_on_air == old @ticks_on_air

  // Changing houses neither drops a radio from the score nor counts one again.
  claim radios_off(self) == radios_off(old self)

  @earlier.push(@scored)
  @scored = Switches(house.radios.size)
  @call = Call(house, patience: @call.patience, lift: @earlier.size)
}

// Every radio is on and heard, and the clock is at zero.
spec fn is_fresh(call: Call, house: House) -> Bool {
  call.tick == 0
    and call.ending is none
    and call.switches.off_at == List.filled(house.radios.size, none)
    and are_heard(call.echoes, house, call.doors, call.switches, call.body.position)
}

pub fn Show.score(self) -> Score {
  claim result.radios == radios_off(self)

  // Nobody scores more radios than the houses so far have had.
  claim result.radios <= @earlier.sum(it => it.off_at.size) + @call.switches.off_at.size

  Score {
    radios: @earlier.sum(it => it.off_count) + @scored.off_count,
    ticks: max(@earlier.last()?.last_tick() else 0, @scored.last_tick()),
  }
}

spec fn radios_off(show: Show) -> Int { show.earlier.sum(count_off) + count_off(show.scored) }

spec fn count_off(switches: Switches) -> Int { switches.off_at.count(tick => tick is not none) }
