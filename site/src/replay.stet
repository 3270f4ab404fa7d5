// Plays back a finished broadcast as it went out on the air.
import browser
import math
import worker
import ./game
import ./rules/ticks { ticks_a_second }
import ./sound/cue { Cue, cue_for }
import ./sound/synth { record }
import ./sound/wav
import ./speaker
import ./tape

pub const bars = 150

// This is none until the sound is ready.
pub var recording: List<F32>? = none
pub var is_rolling = false

// How loud the recording is in each bar of its picture.
pub var levels = List<F64>()

// The tape starts afresh from each jump.
var jumps = 0

// The tick from which the sound is playing, and when it began to, in the frames' milliseconds.
var playing_from: (Int, F64)? = none

live is_open = game.phase == :replaying

pub fn open() {
  @recording = none
  @playing_from = none
  @is_rolling = true
  speaker.wake()
  game.begin_replay()
}

pub fn play_or_pause() {
  if @is_rolling { pause() } else { play() }
}

fn play() {
  if game.broadcast.tick == tape.last_tick { game.wind_to(0) }
  @is_rolling = true
  speaker.wake()
}

pub fn pause() {
  @is_rolling = false
  @playing_from = none
  speaker.send(:stop)
}

pub fn jump_to(tick: Int) {
  game.wind_to(tick)
  @jumps += 1
}

pub action save() {
  skip if running

  samples = @recording else return
  name = match game.program {
    :line(_) => "{game.caller.name} on the air.wav"
    :show(number) => "Overnight show {number}.wav"
  }

  bytes = (await worker.run(() => wav.encode(samples))) else wav.encode(samples)
  Files.download(File([Uint8Array(bytes)], name, type: "audio/wav"))
}

task make_recording {
  run while @is_open

  tries = List.filled_by(tape.at(tape.last_tick).try_index() + 1, try_index => try_index)
  var samples = List<F32>()
  for part in await all_of(tries, it => await record_try(it)) { samples.extend(part) }
  @levels = (await worker.run(() => levels_in(samples))) else levels_in(samples)
  speaker.send(:load_tape(samples))
  @recording = samples
}

// Each try is recorded from silence, as it began live, so they can all be recorded at once.
fn record_try(try_index: Int) -> List<F32> {
  var cues = List<Cue>()
  for moment in tape.moments[1..] {
    if moment.try_index() == try_index {
      cues.push(cue_for(game.bill[moment.call_index()], moment.call))
    }
  }

  (await worker.run(() => record(cues))) else record(cues)
}

fn levels_in(samples: [F32]) -> List<F64> {
  List.filled_by(bars, bar => {
    part = samples[samples.size * bar / bars..samples.size * (bar + 1) / bars]
    (F64(math.dot(part, part)) / F64(part.size)).sqrt()
  })
}

// The picture keeps to the clock, however few frames there are, since the sound does.
task roll {
  run while @is_open and @is_rolling and @recording is not none
  restart on @jumps

  first_tick = game.broadcast.tick
  started = await Window.next_frame()
  @playing_from = (first_tick, started)
  speaker.send(:play_tape(first_tick))
  while game.broadcast.tick < tape.last_tick { catch_up(await Window.next_frame()) }
  pause()
}

fn catch_up(now: F64) {
  (first_tick, started) = @playing_from else return
  seconds = (now - started) / 1000.0
  game.wind_to(first_tick + (seconds * F64(ticks_a_second)).round().to_int_clamped())
}

// The browser stops the sound of a page that's left or frozen, but not its clock.
task pause_with_the_page {
  run while @is_open

  window.on_pagehide(event => pause_at(event.time_stamp))
  document.on("freeze", event => pause_at(event.time_stamp))
  await until not @is_open
}

// If the page was hidden until now, its picture is behind.
fn pause_at(now: F64) {
  catch_up(now)
  pause()
}
