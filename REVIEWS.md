# Reviews

The ticket "Five faults, worst first" settled the bug and all the questions of these two reviews.
README.md has the rules as they are now.

## 8 January 2027, a second look after "Ring her back"

**One small bug,** seen on the built page in Chromium. It loses nothing that's saved.

### The bug

**After the browser's Back button, a replay's sound is out of step with its picture.**

- Input: take Doris's call, and hold the up arrow until the host hangs up. Choose "Hear the
  broadcast". After 1.5 s, go to another page in the same tab. Wait 12 s, and go Back.
- Right answer: the sound and the picture are at the same moment, whether playing or paused.
  README.md says that "the player hears what the page shows", and that a replay keeps step with
  its picture.
- What it did: the picture was at the end of the tape, with "Off air", a clear meter and a Play
  button. But the sound went on by itself from where it had been left, and played the whole howl.
  It lasted 10 s, with no Pause button to stop it. After 3 s away, the picture ran about 3 s ahead
  of the sound to the end. A replay that's only hidden behind another tab keeps step.

### For the owner to decide

1. **Should an arrow be able to abandon a show that's on the air?** In show 7's first call, I pressed
   Shift+Tab four times, which is one past the volume slider, and then the left arrow. The show was
   gone, and Winnie stood by. Commit 6f95a7f meant the keyboard to change lines that way. But
   README.md says that "during a call the arrows are for steering", and sends players to that slider.
2. **Should the page work in a high contrast theme?** With forced colors emulated, dark or light,
   the host's patience and the radios' bars can't be seen at all. Nothing else shows his patience
   during a call.
3. **Should the arrows wind a replay that's playing?** With the position slider focused, holding the
   left arrow for 2 s left it where it began, and the right arrow went no faster than playing.
4. **Does the longest show have to replay on a phone?** Its tab took about 550 MB by the last call,
   and about 950 MB to replay and save. That didn't grow much over four replays. I had no phone.

### What I tried

All on the built page. Only what's above went wrong.

- The five lines, each won three times. A separate model agreed with about 55,000 readings of the
  radios' bars, and with the switches, the host's patience and the stars. A win at exactly 20 s earned
  Odile's star for time, and one a tick later didn't. The bests were right after a reload.
- Screens of 24 to 240 frames a second, and sound devices of 8 to 192 kHz. The clock, the howl's
  pitch and the limit held. With the processor slowed six times, the call slowed down and went on.
- A real download, with a change of line as it was saved. Python read it as a WAV file of the right
  length, within the limit.
- Leaving a live call and going Back, which found her on hold and silent.
- Twelve time zones, some of them unknown to the browser, and Thai, Persian and Arabic locales.
  Today's number matched the browser's date in each.
- 1,500 show numbers, about half of them dates. Each took under 0.1 s to draw.
- Letting go of a finger, the mouse or a key outside the house, in a dialog, or after turning an
  emulated phone. Nothing stayed pressed. Also two mouse buttons at once, and large text.

## 8 January 2027, after "Ring her back"

**No bug found.**

### For the owner to decide

1. **Should a lost show be able to beat a won one?** README.md says that a show can reach 30 of 30
   and still be lost. That score also replaces a real win. I won show 2 in 95.6 s. Then I played it
   again, and lost the fifth call with one radio left. Once she was rung back, I switched off only
   that one, and let the host hang up. The result said "30 of 30 radios off in 92.8 s" with seven
   radios playing, and that became the best. Past shows doesn't tell it from a win.
2. **Should a radio score again after a ring back?** The ticket says that the score "goes up as she
   switches radios off", but SPEC.md counts each radio once, and so does the page. So once a house's
   last new radio is off, neither clearing the rest nor the time that it takes changes the score.
3. **Should P and R work on a keyboard that doesn't type Latin letters?** With the key events of a
   Russian layout, neither does anything, and the call goes on. The buttons still work.

### What I tried

On the built page, in Chromium:

- Whole shows: won, lost, and rung back in the first call and in the fifth.
- The proved echo, against a search of every route that I wrote separately. It agreed with 7,401
  readings of the radios' bars and 829 drawn paths in shows 2 and 17, as the doors swung. The count
  of radios off, her reach and the torch agreed too.
- The longest show. It rewound in 13 s, and no slower after five rewinds were abandoned. As it began
  to play, its sound matched the saved file, and was within 0.2 s of the picture.
- The volume. Nothing passed the limit, live, replayed or saved. Nobody has listened to it yet.
- Double clicks, a held Enter, Caps Lock, odd show numbers, seeking in a replay, sorting 30 past
  shows, and 800 random clicks and keys.
- Two tabs that recorded scores in turn, storage that was full, refused or cut short, and a worker
  or an audio thread that wouldn't load.
- Windows from 320 by 568 to 1920 by 1080, and taps in the small ones. Some need a scroll to reach a
  button, or to read the whole result.

On the rules, in tests that I didn't keep:

- 3,150 overnight houses. None had a sealed room, too few rooms, or a radio in her starting room.
- 716,400 ticks of shoving at their doors. She never went through a wall, furniture or a door.
- Mistakes planted in a copy, which left every claim proved: a door's loss left out of the route, a
  torch that ignores switches, two ticks of a call to each tick of a show, lanes that ignore the
  furniture, too few rooms in the late houses, a howl that never starts, and a wrong WAV header.
  So did endless ring backs, though that took two edits. The tests caught each of them.
