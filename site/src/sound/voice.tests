import ../rules/script { Sentence }
import ./ear { loudness, purity }

fn held(mouth: Mouth) -> List<F64> {
  var voice = Voice { pitch: 200.0 }
  List.filled_by(3600, _ => voice.next(mouth, 200.0))[3000..]
}

test "a vowel brings out the harmonic that its mouth resonates at" {
  expect purity(held(:ah), 800.0) > 4.0 * purity(held(:ah), 400.0)
  expect purity(held(:oo), 400.0) > 4.0 * purity(held(:oo), 800.0)
}

test "a space is silent, and a consonant is softer than a vowel" {
  expect loudness(held(mouth_for(' '))) == 0.0
  expect 0.0 < loudness(held(mouth_for('s'))) < loudness(held(mouth_for('a')))
}

fn last_pitch(text: Str) -> F64 {
  intonation(Speech { sentence: Sentence { speaker: :caller, text }, letters: text.size })
}

expect last_pitch("Am I on?") > last_pitch("I am on.") * 1.3
