// Turns the screen's frames, at whatever rate they come, into ticks.
import ./rules/ticks { tick_seconds }

// After a longer gap between frames, the call slows down and doesn't jump.
const longest_frame_seconds = 0.1

// This goes on until the task that awaits it is stopped.
pub fn on_each_tick(step: fn()) {
  var last_frame = await Window.next_frame(), owed = 0.0
  loop {
    now = await Window.next_frame()
    owed += min((now - last_frame) / 1000.0, longest_frame_seconds)
    last_frame = now

    // Rounding to the nearest tick gives one to a frame at 60 Hz, even if the frames jitter.
    while owed > tick_seconds / 2.0 {
      owed -= tick_seconds
      step()
    }
  }
}
