// The broadcast that's on the page, and how it goes from one phase to the next.
import ./callers/lineup { callers }
import ./controls
import ./frames
import ./program { Program }
import ./records
import ./rules/broadcast { Broadcast }
import ./sound/cue { cue_for }
import ./speaker
import ./tape

// `lamp` is what the sign over the dials says.
pub table Phase | lamp: Str {
  waiting       | "Stand by"
  on_air        | "On air"
  paused        | "On hold"
  ended         | "Call over"
  replaying     | "Replay"
}

pub var program = Program.line(0)
pub var broadcast = Broadcast(callers[0].house)
pub var phase = Phase.waiting

pub live is_overnight = @program is :show(_)
pub live bill = @program.bill()
pub live call_index = @broadcast.call_index()
pub live try_index = @broadcast.try_index()
pub live caller = @bill[@call_index]
pub live call = @broadcast.call
pub live has_begun = @broadcast.tick > 0
pub live is_dark = @is_overnight and @phase is :waiting | :on_air | :paused
pub live has_next_call = @is_overnight and @broadcast.has_next_call()
pub live can_ring_back = @is_overnight and @broadcast.can_ring_back()

pub fn choose(chosen: Program) {
  @program = chosen
  @broadcast = Broadcast(@bill[0].house)
  @phase = :waiting
  speaker.send(:stop)
}

pub fn start_over() {
  @broadcast = Broadcast(@bill[0].house)
  take_call()
}

pub fn take_call() {
  if not @has_begun { tape.start_with(@broadcast) }
  @phase = :on_air
  speaker.wake()
  speaker.send(:new_call)
}

pub fn bring_on_next_caller() {
  if @phase != :ended or not @has_next_call { return }
  skip_last_words()
  @broadcast.go_on_to(@bill[@call_index + 1].house)
  @phase = :waiting
}

pub fn ring_back() {
  if @phase != :ended or not @can_ring_back { return }
  skip_last_words()
  @broadcast.ring_back(@caller.house)
  @phase = :waiting
}

pub fn pause() {
  if @phase != :on_air { return }
  @phase = :paused
  speaker.send(:stop)
}

pub fn resume() {
  if @phase != :paused { return }
  @phase = :on_air
  speaker.wake()
}

// Any last words that haven't been said yet go straight onto the tape.
pub fn skip_last_words() {
  if @phase != :ended { return }
  while @is_running { advance() }
  speaker.send(:stop)
}

pub fn begin_replay() {
  if @phase != :ended { return }
  skip_last_words()
  @phase = :replaying
  wind_to(0)
}

pub fn wind_to(tick: Int) {
  if @phase == :replaying { @broadcast = tape.at(tick) }
}

pub fn end_replay() {
  if @phase != :replaying { return }
  wind_to(tape.last_tick)
  speaker.send(:stop)
  @phase = :ended
}

// The call goes on after its ending, until the last words have been said.
live is_running = @phase is :on_air | :ended and @caller.speech_in(@call) is not none

task run_call {
  run while @is_running

  // The last words may end partway through a frame's ticks.
  await frames.on_each_tick(() => if @is_running { play_tick() })
}

fn play_tick() {
  advance()
  speaker.send(:follow(cue_for(@caller, @call)))
  if @phase == :on_air and @call.ending is not none { wrap_up() }
}

fn advance() {
  @broadcast.step(@caller.house, controls.steering_for(@call.body))
  tape.add(@broadcast)
}

fn wrap_up() {
  @phase = :ended
  match @program {
    :line(_) => records.save_stars(@caller, @call)
    :show(number) => records.save_score(number, @broadcast.score())
  }
}

// A key that's let go in another window is never reported.
task pause_when_away {
  loop {
    await Window.wait_for(["blur", "visibilitychange"])
    controls.release_all()
    pause()
  }
}
