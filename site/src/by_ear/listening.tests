// Lets a page test hear the page. Its file needs the same `with` line as this one.
import clock { FakeClock }
import test_tabs { BrowserTab, wait }
import ../playing { position }
import ../rules/ticks { ticks_a_second }
import ../sound/deck { Deck, Order }
import ../sound/ear { loudness }
import ../sound/signal { sample_rate, samples_a_tick }
import ../speaker { Cable }

with test_tabs, Clock = FakeClock {}, Cable = ToTestDeck {}

// A real deck, which plays by the page's clock, a tick at a time. `heard` is all that it has
// played, in mono, and `on_air` is the part that it played for a cue.
pub shared type ToTestDeck {
  pub deck: Deck = Deck(F64(sample_rate)),
  pub started: Moment? = none,
  pub heard: List<F64> = [],
  pub on_air: List<F64> = [],
}

pub ToTestDeck is Cable {
  fn carry(edit self, take order: Order) {
    // The page counts ticks from another moment than this does, so a cue can seem one tick late.
    is_cue = order is :follow(_)
    @catch_up(Clock.now(), slack: if is_cue { 1 } else { 0 })
    @deck.obey(order)

    // Tests run few frames, so their cues come in bunches. This spreads them out again.
    if is_cue {
      @play_tick()
      @on_air.extend(@heard[@heard.size - samples_a_tick..])
    }
  }
}

fn ToTestDeck.catch_up(edit self, now: Moment, slack: Int = 0) {
  started = @started else now
  @started = started
  ticks = (now - started).ms() * ticks_a_second / 1000 - slack
  while @heard.size < ticks * samples_a_tick { @play_tick() }
}

fn ToTestDeck.play_tick(edit self) {
  var block = List.filled(2 * samples_a_tick, F32(0.0))
  @deck.fill(edit block)
  for pair in block.chunks(2) { @heard.push((F64(pair[0]) + F64(pair[1])) / 2.0) }
}

// All that the page has played since its first sound.
pub fn heard_so_far() -> List<F64> {
  Cable.catch_up(Clock.now())
  Cable.heard
}

// The same, without the holds, the waits and the replays.
pub fn heard_on_air() -> List<F64> { Cable.on_air }

// Lets time pass, and returns what was played in it.
pub fn listen(time: Duration) -> List<F64> {
  start = heard_so_far().size
  wait(time)
  heard_so_far()[start..]
}

pub fn is_sounding() -> Bool { loudness(listen(1s)) > 0.005 }

// This allows for a fade, but not for the quarter of a second that the last cue would last.
pub fn falls_silent() -> Bool {
  wait(200ms)
  loudness(listen(1s)) == 0.0
}

// The tick of `whole` from which it has the same samples as `part`. Its first sound is at tick 0.
pub fn tick_of(part: [F64], whole: [F64]) -> Int? {
  sound = from_first_sound(whole)
  for start in 0..=sound.size - part.size by samples_a_tick {
    if are_alike(part, sound[start..start + part.size]) { return start / samples_a_tick }
  }

  none
}

pub fn first_half_second(samples: [F64]) -> List<F64> {
  from_first_sound(samples)[..sample_rate / 2]
}

fn from_first_sound(samples: [F64]) -> List<F64> {
  first = samples.find_where(it => it != 0.0) else samples.size
  samples[first - first % samples_a_tick..]
}

// A tape's samples have been rounded once more than the live ones.
fn are_alike(these: [F64], those: [F64]) -> Bool {
  for index, sample in these {
    if not sample.is_near(those[index], 1e-6) { return false }
  }

  true
}

// Listens for half a second. That has to be a part of the live call, sample for sample, which ends
// within a frame of the tick that's shown.
pub fn expect_in_step(tab: BrowserTab, live_call: [F64]) {
  wait(300ms)
  heard = tick_of(listen(500ms), live_call)
  expect heard is some(start) and (start + 30 - position(tab)).abs() <= 5
}
