# Reviews

## 8 January 2027, after "Ring her back"

**No bug found.**

### For the owner to decide

1. **Should a lost show be able to beat a won one?** README.md says that a show can reach 30 of 30
   and still be lost. That score also replaces a real win. I won show 2 in 95.6 s. Then I played it
   again, and lost the fifth call with one radio left. Once she was rung back, I switched off only
   that one, and let the host hang up. The result said "30 of 30 radios off in 92.8 s" with seven
   radios playing, and that became the best. Past shows doesn't tell it from a win.
2. **Should a radio score again after a ring back?** The ticket says that the score "goes up as she
   switches radios off", but SPEC.md counts each radio once, and so does the page. So once a house's
   last new radio is off, neither clearing the rest nor the time that it takes changes the score.
3. **Should P and R work on a keyboard that doesn't type Latin letters?** With the key events of a
   Russian layout, neither does anything, and the call goes on. The buttons still work.

### What I tried

On the built page, in Chromium:

- Whole shows: won, lost, and rung back in the first call and in the fifth.
- The proved echo, against a search of every route that I wrote separately. It agreed with 7,401
  readings of the radios' bars and 829 drawn paths in shows 2 and 17, as the doors swung. The count
  of radios off, her reach and the torch agreed too.
- The longest show. It rewound in 13 s, and no slower after five rewinds were abandoned. As it began
  to play, its sound matched the saved file, and was within 0.2 s of the picture.
- The volume. Nothing passed the limit, live, replayed or saved. Nobody has listened to it yet.
- Double clicks, a held Enter, Caps Lock, odd show numbers, seeking in a replay, sorting 30 past
  shows, and 800 random clicks and keys.
- Two tabs that recorded scores in turn, storage that was full, refused or cut short, and a worker
  or an audio thread that wouldn't load.
- Windows from 320 by 568 to 1920 by 1080, and taps in the small ones. Some need a scroll to reach a
  button, or to read the whole result.

On the rules, in tests that I didn't keep:

- 3,150 overnight houses. None had a sealed room, too few rooms, or a radio in her starting room.
- 716,400 ticks of shoving at their doors. She never went through a wall, furniture or a door.
- Mistakes planted in a copy, which left every claim proved: a door's loss left out of the route, a
  torch that ignores switches, two ticks of a call to each tick of a show, lanes that ignore the
  furniture, too few rooms in the late houses, a howl that never starts, and a wrong WAV header.
  So did endless ring backs, though that took two edits. The tests caught each of them.
