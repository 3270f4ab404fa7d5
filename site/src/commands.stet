// What the shortcuts do in each phase. keys.stet says which keys they have.
import ./controls
import ./game
import ./replay

pub type Command = hold | start_over | help

pub var is_help_open = false

pub fn run(command: Command) {
  match command {
    :hold => pause_or_resume()
    :start_over => if game.phase != :waiting or game.has_begun { game.start_over() }
    :help => open_help()
  }
}

fn pause_or_resume() {
  match game.phase {
    :on_air => game.pause()
    :paused => game.resume()
    :replaying => replay.play_or_pause()
    :waiting | :ended => {}
  }
}

pub fn open_help() {
  match game.phase {
    :on_air => game.pause()
    :ended => game.skip_last_words()
    :replaying => replay.pause()
    :waiting | :paused => {}
  }

  controls.release_all()
  @is_help_open = true
}

pub fn close_help() { @is_help_open = false }
