// What runs on the audio thread. It takes orders from the page, and fills the device's blocks.
import ./airwaves { Sample }
import ./cue { Cue }
import ./limit { is_comfortable, limited }
import ./signal { glide, sample_rate, samples_a_tick }
import ./synth { Synth }

// If the cues stop coming, the sound fades after this long. So a page that hangs can't howl on.
const samples_a_cue_lasts = sample_rate / 4

// An echo that's all on one side nearly doubles that side, so this leaves room for it.
const headroom = 0.6

pub type Order =
  | set_volume(F64)
  | new_call
  | follow(Cue)
  | load_tape(List<F32>)
  | play_tape(from_tick: Int)
  | stop

pub type Deck {
  synth: Synth = Synth(),
  // The synth runs on while it fades out. This is how it stood at the stop, for it to go on from,
  // so that a call sounds like its replay after a hold too.
  held: Synth? = none,
  tape: List<F32> = [],
  // The next sample of the tape, or none while the call is live.
  playhead: Int? = none,
  samples_left: Int = 0,
  volume: F64 = 0.0,
  fader: F64 = 0.0,
  // The device's samples fall between ours. `between` is how far the next is from `earlier` to
  // `later`.
  stride: F64,
  between: F64 = 0.0,
  earlier: Sample = Sample {},
  later: Sample = Sample {},
}

pub fn Deck.new(device_rate: F64) -> Deck { Deck { stride: F64(sample_rate) / device_rate } }

pub fn Deck.obey(edit self, take order: Order) {
  match take order {
    :set_volume(volume) => @volume = volume
    // The synth has to stand still until its first cue, as it does when the call is recorded.
    :new_call => self = Deck { volume: @volume, stride: @stride }
    :follow(cue) => {
      if @held.take() is some(synth) { @synth = synth }
      @synth.follow(cue)
      @playhead = none
      @samples_left = samples_a_cue_lasts
    }
    :load_tape(tape) => @tape = tape
    :play_tape(from_tick) => {
      @playhead = from_tick * samples_a_tick
      @samples_left = @tape.size - from_tick * samples_a_tick
    }
    :stop => {
      if @held is none { @held = @synth }
      @samples_left = 0
    }
  }
}

// The block has a left and a right sample in turn.
pub fn Deck.fill(edit self, edit block: [F32]) {
  claim every sample in block { is_comfortable(sample) }

  // After a panic on the audio thread, the page would be silent until it's reloaded.
  claim never panics

  var frame = Sample {}
  for index in 0..block.size {
    is_left = index % 2 == 0
    if is_left { frame = @next_frame() }
    block[index] = limited(frame.on_air + (if is_left { -frame.side } else { frame.side }))
  }
}

fn Deck.next_frame(edit self) -> Sample {
  @between += @stride
  while @between >= 1.0 {
    @between -= 1.0
    @earlier = @later
    @later = @next_sample()
  }

  @earlier + (@later - @earlier) * @between
}

fn Deck.next_sample(edit self) -> Sample {
  is_playing = @samples_left > 0
  if not is_playing and @fader < 1e-4 { return Sample {} }
  glide(edit @fader, if is_playing { @volume } else { 0.0 }, 0.01)
  if is_playing { @samples_left -= 1 }
  @next_from_source() * (@fader * headroom)
}

// The fade runs a little past the end of the tape, where there's silence.
fn Deck.next_from_source(edit self) -> Sample {
  position = @playhead else return @synth.next()
  taped = @tape.get(position) else return Sample {}
  @playhead = position + 1
  Sample { on_air: F64(taped) }
}
