// Calls that go out one after another, to the same host. The overnight show has five, and each line
// is a show of one.
import ./call { Call }
import ./echo { are_heard }
import ./geometry { Vector }
import ./house { House }
import ./score { Score }
import ./switches { Switches, stay_off }

pub type Show {
  pub readonly call: Call,
  // The switches of each call before this one.
  pub readonly earlier: List<Switches> = [],
  // How long the broadcast is so far, with each call's last words.
  pub readonly tick: Int = 0,
}
  // She never leaves a house with a radio playing.
  claim every switches in @earlier {
    every off_at in switches.off_at { off_at is not none }
  }
  // The engineer starts each call a decibel higher than the last.
  claim @call.lift == @earlier.size

pub fn Show.new(house: House) -> Show {
  claim is_fresh(result.call, house) and result.call.patience == 4 * 60
  claim result.earlier.is_empty() and radios_off(result) == 0

  Show { call: Call(house) }
}

// Which call this is, from 0.
pub fn Show.turn(self) -> Int { @earlier.size }

pub fn Show.step(edit self, house: House, steering: Vector) {
  claim are_heard(@call.echoes, house, @call.doors, @call.switches, @call.body.position)
  claim @earlier == old @earlier and stay_off(old @call.switches, @call.switches)

  @call.step(house, steering)
  @tick += 1
}

pub fn Show.go_on_to(edit self, house: House) {
  require @call.ending?.outcome == :cleared
  claim is_fresh(@call, house) and @call.patience == old @call.patience
  claim @earlier == old @earlier + [old @call.switches]

  // Changing houses neither drops a radio from the score nor counts one again.
  claim radios_off(self) == radios_off(old self)

  @earlier.push(@call.switches)
  @call = Call(house, patience: @call.patience, lift: @earlier.size)
}

// Every radio is on and heard, and the clock is at zero.
spec fn is_fresh(call: Call, house: House) -> Bool {
  call.tick == 0
    and call.ending is none
    and call.switches.off_at == List.filled(house.radios.size, none)
    and are_heard(call.echoes, house, call.doors, call.switches, call.body.position)
}

// A call that's won ends at its last switch, so each call adds the time up to its own last switch.
pub fn Show.score(self) -> Score {
  claim result.radios == radios_off(self)

  // Nobody scores more radios than the houses so far have had.
  claim result.radios <= @earlier.sum(it => it.off_at.size) + @call.switches.off_at.size

  Score {
    radios: @earlier.sum(it => it.off_count) + @call.switches.off_count,
    ticks: @earlier.sum(it => it.last_tick()) + @call.switches.last_tick(),
  }
}

spec fn radios_off(show: Show) -> Int {
  show.earlier.sum(count_off) + count_off(show.call.switches)
}

spec fn count_off(switches: Switches) -> Int { switches.off_at.count(tick => tick is not none) }
