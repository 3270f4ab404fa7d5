// Who is saying what at each tick. The captions and the voices both follow this.
import ./call { Ending, Outcome }

const ticks_a_letter = 4
const pause_letters = 6

pub type Speaker = host | caller

// The text is ASCII, since it's spoken a byte at a time.
pub data Sentence { speaker: Speaker, text: Text }

// She goes round and round her `ramble`, and only gets to her `question` once the radios are off.
pub data Script { greeting: Text, ramble: List<Text>, question: Text, answer: Text }

// `letters` is how many have been said. It goes past the end of the text in the pause that follows.
pub data Speech { sentence: Sentence, letters: Int }

// This is none once the last words have been said.
pub fn Script.speech_at(self, tick: Int, ending: Ending?) -> Speech? {
  if ending is some(end) { return speech_in(@sign_off(end.outcome), tick - end.tick) }
  greeting = host(@greeting)
  if tick < greeting.ticks() { return speech_in([greeting], tick) }
  sentences = @ramble.map(text => caller(text))
  speech_in(sentences, (tick - greeting.ticks()) % sentences.sum(sentence => sentence.ticks()))
}

fn Script.sign_off(self, outcome: Outcome) -> List<Sentence> {
  match outcome {
    :cleared => [caller(@question), host(@answer)]
    :cut_off => [host("Ow. We seem to have lost her. Next caller, please!")]
    :out_of_time => [host("I'll have to stop you there. It's time for the news.")]
  }
}

fn speech_in(sentences: [Sentence], tick: Int) -> Speech? {
  var left = tick
  for sentence in sentences {
    if left < sentence.ticks() { return Speech { sentence, letters: left / ticks_a_letter } }
    left -= sentence.ticks()
  }

  none
}

fn host(text: Str) -> Sentence { Sentence { speaker: :host, text } }
fn caller(text: Str) -> Sentence { Sentence { speaker: :caller, text } }
fn Sentence.ticks(self) -> Int { (@text.size + pause_letters) * ticks_a_letter }

// The letter that's being sounded, in lower case, or none in a pause.
pub fn Speech.letter(self) -> u8? { @sentence.text.lower_ascii().bytes.get(@letters) }

pub fn Speech.said_so_far(self) -> Str { @sentence.text.first_bytes(@letters + 1) }
