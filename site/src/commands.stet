// The keyboard's shortcuts, and the help that lists them.
import widgets/shortcuts
import ./controls
import ./game
import ./replay

pub type Command = hold | start_over | help

pub live all: List<shortcuts.Command<Command>> = [
  shortcuts.Command { id: Command.hold, label: "Pause or resume a call or a replay", keys: "p" },
  shortcuts.Command {
    id: Command.start_over,
    label: if game.is_overnight { "Start the whole show over" } else { "Start the call over" },
    keys: "r",
  },
  shortcuts.Command { id: Command.help, label: "Show this help", keys: "?" },
]

var listener = shortcuts.Listener()
pub var is_help_open = false

// A key that steers is never a shortcut too. On some keyboards, the one in S's place types R.
pub fn press_key(event: KeyEvent) {
  if controls.is_for_steering(event) {
    controls.hold_key(event.code)
    if game.phase == :on_air { event.prevent_default() }
    return
  }

  if event.repeat { return }
  match @listener.press(event, @all) {
    some(:hold) => pause_or_resume()
    some(:start_over) => if game.phase != :waiting or game.has_begun { game.start_over() }
    some(:help) => open_help()
    none => return
  }
}

fn pause_or_resume() {
  match game.phase {
    :on_air => game.pause()
    :paused => game.resume()
    :replaying => replay.play_or_pause()
    :waiting | :ended => {}
  }
}

pub fn open_help() {
  match game.phase {
    :on_air => game.pause()
    :ended => game.skip_last_words()
    :replaying => replay.pause()
    :waiting | :paused => {}
  }

  controls.release_all()
  @is_help_open = true
}

pub fn close_help() { @is_help_open = false }
