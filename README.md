# Turn Your Radio Down

A game for the ears, in a web page. A talk show caller is live on the air, and every radio in her
house repeats her a moment late. Whatever reaches the phone goes round again. Slide her over each
radio's switch before the echo becomes a howl and the host hangs up.

There are five callers, each with her own house. The page synthesizes all of its sound. Once a call
is over, you can replay it as the listeners heard it, and save that as a WAV file.

    stet run --watch                  # serves it at http://127.0.0.1:8080
    stet prove --thorough
    stet test --thorough --scripts    # needs Node 22.15 or later, and Chromium
    stet release                      # writes the site to site/dist

It's written in Stet, whose pages are experimental. It has only been tried in Chromium. The sound
needs https, or the loopback address.

## How to play

- Steer with the arrow keys or W A S D, hold the mouse where she should go, or drag a finger.
  P puts her on hold, R starts over, and ? shows the help.
- Socks have no brakes, but rugs grip. Doors swing either way when they're bumped.
- The dots on the floor are the sound, and among red ones the echo keeps growing. Furniture, corners
  and shut doors give shelter. The engineer slowly turns her up, so the red spreads.
- The host hangs up after four seconds of howl in all, and the news comes on after 90 seconds.
- Switching everything off earns a star. Doing it without a howl earns another, and so does doing it
  quickly. The browser remembers each caller's most stars and shortest time.

## The rules that it keeps

The proofs are about functions that return. That they never panic or hang is only tested.

**The echo follows the paths that lose least, through the doors as they stand now.** The brief says
"quietest-loss", which is taken to mean the least loss. Sound goes in straight lines from a radio,
through the middles of doorways, to the phone.

- Proved: after every tick, each radio that's on is heard by a real route, and no route of any length
  loses less, given where the doors and the phone are at that tick. A radio has no echo only if it's
  off or has no route, and one that's off never has one. See `paths.stet`, `echo.stet` and `Call.step`.
- Only tested: which steps sound can take, and what each loses to distance, a door's angle, a corner
  or furniture. The proof takes those from `soundscape.stet`. Turning a loss into loudness, sound and
  pictures is only tested too. The dots are measured in turns, so they lag by about ten frames.

**Each radio counts as switched off exactly once.**

- Proved: the count always equals the number of radios that are off. One that's off stays off, and
  keeps its time. A call is never won while a radio is playing, and neither the switches nor the
  ending change once it has ended. See `switches.stet` and `call.stet`.
- Only tested: that sliding over a switch presses it, and that the page shows the count.

**The real output never passes a comfortable volume.**

- Proved: every sample that `Deck.fill` gives the audio device is at most 0.3 of full scale, which is
  about -10 dB. That holds live and in a replay, whatever the volume or the state of the loop, even
  if that's infinite or not a number. See `deck.stet` and `limit.stet`.
- Checked by the compiler: no file but `speaker.stet` can use the browser's sound.
- Only tested: that this file plays the deck, and nothing else. `test/real_output.mjs` measures what the
  built page sends to the loudspeaker during a howl at full volume. Tests also show that a saved file
  has the same limit, and that a howl in Doris's kitchen is under 9 dB louder than the speech before
  it. No page can limit the device's own volume knob.

Everything else is only tested: the sliding, the doors, the controls, the dials, the replay, and
that a robot can earn three stars in every house. The sound has been measured, but nobody has
judged it by ear.

## How it's made

| In site/src | |
|-|-|
| `rules/` | A call as plain values, moved on 60 times a second. |
| `sound/` | The voice, the feedback loop and the limit, as plain functions on samples. |
| `callers/` | Each caller's house and script. |
| `views/` | What's drawn. |
| The top | The page's state: the game, the controls, the replay and the speaker. |

The echo is a real delay loop, with a tap for each radio. The meter follows a simpler model with the
same gain, and as it nears the top, a whistle is fed into the loop so that the two agree. The replay
is synthesized again from the same cues as the live sound. It's in mono, since it came down a phone
line, where the player also hears which side each echo is on.

The page uses Stet's look, icons, tabs, dialog and shortcuts. The cards for a pause and a result
aren't dialogs, since those are modal, and the switchboard and the volume should stay in reach. The
radios' bars aren't a data_table, since they're meters, with nothing to sort or filter.
