// The page's one way to the loudspeaker.
import browser
import sound
import storage
import ./sound/deck { Deck, Order }

// A browser allows sound only after a click or a key press, so this is made by the first one.
var audio: AudioContext? = none
var orders = List<Order>()
pub var is_unavailable = false
pub var is_interrupted = false

live saved_volume = storage.slot("volume", 80)
pub live volume = @saved_volume.value.clamp(0, 100)

pub fn set_volume(percent: Int) { @saved_volume.set(percent) }

// Call this in a click's or a key's handler.
pub fn wake() {
  if not window.supports("AudioContext") {
    @is_unavailable = true
    return
  }

  if @audio is some(context) { resume(context) } else { @audio = AudioContext() }
}

// A phone suspends a page's sound when it's interrupted, and may refuse to resume it until that's
// over.
action resume(context: AudioContext) {
  restart if running

  @is_interrupted = false
  await context.resume() catch _ { @is_interrupted = true }
}

// Orders reach the deck by a port, so that a page test can put a deck of its own there, and listen.
pub port Cable {
  carry(take order: Order)
}

pub data ToAudioThread {}

pub ToAudioThread is Cable {
  fn carry(self, take order: Order) { queue(order) }
}

fn queue(take order: Order) { @orders.push(order) }

pub fn send(take order: Order) {
  if @audio is not none and not @is_unavailable { Cable.carry(order) }
}

task follow_volume {
  run while @audio is not none
  restart on @volume

  // Squaring makes equal moves of the slider sound about equal.
  send(:set_volume((F64(@volume) / 100.0).powi(2)))
}

task keep_deck {
  run while @audio is not none

  await run_deck(@audio else return)
  @is_unavailable = true
}

// This returns only if the browser has no audio thread for the page.
fn run_deck(context: AudioContext) {
  rate = F64(context.sample_rate)
  var (node, deck) = await sound.keep(context, () => Deck(rate), Deck.fill, channels: 2) else return
  node.connect(context.destination)
  loop {
    await until not @orders.is_empty()
    batch = replace(edit @orders, [])
    await deck.run((edit it) => {
      for order in batch { it.obey(order) }
    })
  }
}
