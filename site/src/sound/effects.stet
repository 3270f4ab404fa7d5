// The noises that she makes on her way. The phone picks them up, so they echo too.
import math { tau }
import ./signal { sample_seconds }

// A tone that's struck and dies away. `age` starts below zero for one that has to wait its turn.
pub data Note { hertz: F64, level: F64, decay: F64, age: F64 = 0.0 }

// A bump has the speed that it happened at, and a switch has how many radios are now off.
pub type Effect = thump(F64) | knock(F64) | switch(Int) | fanfare | hang_up

const pentatonic = [523.25, 587.33, 659.26, 783.99, 880.0, 1046.5, 1174.66, 1318.51]

pub fn Effect.notes(self) -> List<Note> {
  match self {
    :thump(speed) => bump(speed, [95.0, 151.0], 0.05)
    :knock(speed) => bump(speed, [230.0, 417.0], 0.025)
    :switch(count) => [
      Note { hertz: 2300.0, level: 0.3, decay: 0.004 },
      Note {
        hertz: pentatonic[(count - 1) % pentatonic.size],
        level: 0.35,
        decay: 0.12,
        age: -0.04,
      },
    ]
    :fanfare => arpeggio([523.25, 659.26, 783.99, 1046.5], 0.09)
    :hang_up => arpeggio([392.0, 370.0, 349.2, 329.6], 0.2)
  }
}

fn bump(speed: F64, pitches: [F64], decay: F64) -> List<Note> {
  pitches.map(hertz => Note { hertz, level: min(speed / 800.0, 0.35), decay })
}

fn arpeggio(pitches: [F64], gap: F64) -> List<Note> {
  List.filled_by(pitches.size, i => Note {
    hertz: pitches[i],
    level: 0.18,
    decay: 0.2,
    age: -gap * F64(i + 1),
  })
}

// The next sample of all the notes together. Those that have died away are dropped.
pub fn play(edit notes: List<Note>) -> F64 {
  var total = 0.0
  for edit note in notes {
    note.age += sample_seconds
    if note.age > 0.0 {
      total += note.level * (-note.age / note.decay).exp() * (note.age * note.hertz * tau).sin()
    }
  }

  notes.retain(note => note.age < note.decay * 8.0)
  total
}
