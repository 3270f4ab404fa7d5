# Turn Your Radio Down

A game for the ears, in a web page. A talk show caller is live on the air, and every radio in her
house repeats her a moment late. Whatever reaches the phone goes round again. Slide her over each
radio's switch before the echo becomes a howl and the host hangs up.

There are five callers, each with her own line and house, and an overnight show that's played in the
dark. The page synthesizes all of its sound. Once a call or a show is over, you can replay it as the
listeners heard it, and save that as a WAV file.

    stet run --watch                  # serves it at http://127.0.0.1:8080
    stet prove --thorough
    stet test --thorough --scripts    # needs Node 22.15 or later, and Chromium
    stet release                      # writes the site to site/dist

It's written in Stet, whose pages are experimental. It has only been tried in Chromium. The sound
needs https, or the loopback address. It has two other limits:

- P and R need a keyboard that types those letters. Their buttons work with any.
- The longest show takes nearly a gigabyte of memory to replay and save, which hasn't been tried on
  a phone.

## How to play

- Steer with the arrow keys or W A S D, hold the mouse where she should go, or drag a finger.
  P puts her on hold or pauses a replay, R starts over, and ? shows the help. W A S D go by their
  places on any keyboard, and only ever steer, so on Colemak, start over by the button.
- While she's on the air, the arrows steer wherever the focus is, and no key changes the line. To
  change it, click, or put her on hold first. To set the volume by keyboard then, use Page Up, Page
  Down, Home or End on its slider.
- On a replay's position slider, left or down goes back a second, and right or up goes on one. A
  replay that's playing plays on from there, and a paused one stays paused.
- A replay plays on behind another tab. If you leave for another page, Back finds it paused where
  it was left. It's also paused if the browser freezes its tab.
- Socks have no brakes, but rugs grip. Doors swing either way when they're bumped.
- The dots on the floor are the sound, and among red ones the echo keeps growing. Furniture, corners
  and shut doors give shelter. The engineer slowly turns her up, so the red spreads.
- The host hangs up after four seconds of howl in all, and the news comes on after 90 seconds.
- Switching everything off earns a star. Doing it without a howl earns another, and so does doing it
  quickly. The browser remembers each caller's most stars and shortest time.

## The overnight show

A show is five calls in a row, with the lights out. Its number, from 1 to 99999999, alone decides the
houses, which have three to six rooms, and 4, 5, 6, 7 and 8 radios. She can always slide to every
switch. The page offers today's local date. Spaces round a number, and zeros before it, are ignored.

- Her torch reaches 250 cm, within her own room, and the dots show only there. A radio is found once
  it or its switch is in the torchlight, and none starts found. Each playing radio has a mark beside
  her, which points to where its echo arrives from, and grows with its loudness. The lights come on
  when a call ends.
- Each call has its own 90 seconds, and the engineer starts each 1 dB higher than the last.
- The host's four seconds of patience are for the whole show. A call that's cleared without a howl
  gives one back, up to four. Howl at the tick of the last switch counts, and later howl doesn't.
  With no patience left, he hangs up at the first tick of howl. A lost call ends the show, unless
  she's rung back.
- Once in a show, after the host has hung up, the player can ring her back, before or after hearing
  the broadcast. That isn't offered after the news. She waits under the same call number, and her
  house, her 90 seconds and the engineer are as they first began. The host has two seconds of
  patience, and gives one back if this try is won without a howl.
- R starts the whole show over, with a new chance to ring back, and takes its first call at once. A
  change of line abandons it. Neither records the call that it cuts short.
- The score counts each radio that's switched off exactly once, with the time on the air up to the
  last of them. Holds, last words and waits don't count.
- A show is won when its fifth house is cleared. For a number's best, a won show beats any that
  wasn't won. Otherwise more radios is better, and then less time. A score that was saved before the
  page kept track of wins counts as a win just when it has 30 radios. The result and Past shows both
  say when the best is a win.
- A ring back leaves the score as it stood, and all of the lost try, up to the hang-up, is in the time
  of any radio that's scored later. A radio that was scored in the lost try has to be switched off
  again to clear the house, but **it doesn't score again**, and that doesn't move the score's time.
  So a show can reach 30 of 30 and still be lost.
- The score is recorded whenever a try ends, even if it's 0. The browser keeps the best for each of
  the 30 numbers that were most recently recorded, whether or not that bettered them.
- A finished show is replayed and saved as one broadcast, with the lights on. That has every try in
  order, each with its last words, even if the player moved on before they'd been said. The longest
  show takes about ten seconds to rewind, and the page keeps responding meanwhile.

She starts in a room with no radio and its doors shut. The fourth house has at least five rooms, and
the fifth has six.

Shelter pays. Of shows 1 to 20, a robot that rushes to the nearest switch at 300 cm a second **wins 6
and loses 14**. When it also shelters, it **wins 16 and loses 4**. Neither rings her back. See
`overnight/player.tests`.

## The rules that it keeps

A call moves on in ticks, 60 to a second. The proofs are about the plain functions in `rules/`,
`sound/` and `overnight/`. All the rules below rely on these things, which are only tested:

- That the page gives those functions the right values, and shows, plays and saves their answers.
- That each tick of a show moves its call on by exactly one tick. A line is a show of one call.
- How she moves, how a distance is measured, and which room a spot is in.
- How the radios' echoes add up, how the meter answers to them, and when that counts as a howl.
- That the functions never hang or panic, except where that's called proved.

**The echo follows the paths that lose least, through the doors as they stand now.** The brief says
"quietest-loss", which is taken to mean the least loss. Sound goes in straight lines from a radio,
through the middles of doorways, to the phone.

- Proved: after every tick, each radio that's on is heard by a real route, and no other route loses
  less, given where the doors and the phone are then. A radio has no echo just when it's off or has
  no route. See `paths.stet`, `echo.stet` and `Call.step`.
- Proved: an echo turns at that route's corners, and is as loud as its radio, less what the route
  loses.
- Proved: opening any doors further never makes an echo lose more. See
  `opening_doors_muffles_nothing`.
- Proved: each doorway is rated by its own door, the same both ways: 13.5 dB when that's shut, and
  1.5 dB when it's wide open or there's none. See `soundscape.stet`.
- Only tested: how much a route loses. That covers distance, corners, furniture, a door that's ajar,
  and that a doorway's rating is counted at all. So is which rooms a doorway joins, and where.
- Proved: while she's on the line, the meter is moved on by each tick's own echoes. The synthesizer
  is told to play each radio in proportion to its echo, and one with no echo not at all. See
  `Call.gain_from` and `cue.stet`.
- Proved: once the host or the news has cut her off, the synthesizer is given no radio, sock, bump
  or switch to play.
- Only tested: how loud the echoes are as a whole, and the sound and the pictures that are made from
  them. The dots are measured in turns, so they lag by about ten frames.

**Each radio counts as switched off exactly once.**

- Proved: the count always equals the number of radios that are off. Every radio starts on. During a
  try, it goes off at the first tick that leaves her within 60 cm of its switch, and at no other.
  It then stays off for that try, and keeps its time. See `switches.stet` and `call.stet`.
- Proved: the call is won at the tick when the last radio goes off, even if it would also be lost at
  that tick, and never while one is playing. Otherwise it ends at a tick of howl that leaves the
  host no patience, or else at 90 seconds. After that, neither the switches nor the ending change.
- Proved: a show's score is the number of different radios that have gone off, in any of its houses
  and tries. Going on to the next house doesn't change it. See `show.stet`.
- Proved: the score's time is the time on the air when its last radio first went off. That counts
  every try, up to its ending.
- Proved: a score is a win just when the fifth house has been cleared, and never while a radio is
  playing. That a win has 30 radios is checked each time that a score is worked out.
- Only tested: that a show without a ring back scores the sum of its calls' radios and times.
- Proved: which stars a call earns. Recording it keeps that caller's most stars and shortest time,
  and changes nobody else's. See `caller.stet` and `logbook.stet`.

**In a show, she can slide to every switch.** Each house is checked as it's drawn. One that fails is
thrown away, and another is drawn.

- Proved of that check: a house that passes has a lane from her start to each switch, 30 cm clear of
  every barrier. It also has three to six rooms, the right number of radios for its call, and none
  in sight of her start. See `lanes.stet`, `home.stet` and `bill.stet`.
- Only tested: that the barriers are the walls, the furniture, the radios, and each door at either
  end of its swing, and that she can really slide along a lane, pushing the doors aside.
- Only tested: that a house which passes is soon found, that the houses are furnished and vary, and
  that a number always has the same ones.
- Not proved, and with no test of their own: that the fourth house has at least five rooms and the
  fifth has six, and that she starts in a shut room with no radio.

**The host, the ring back, the torch and the past shows follow the overnight show's rules.**

- Proved: the host begins with four seconds of patience. Each tick of howl costs him a tick, up to
  the call's ending, and a win without any gives a second back, up to four. The next call begins
  with what's left, with every radio on and its clock at zero.
- Proved: a show never counts more than one ring back, and ringing back leaves the score as it was.
  The new try has every radio on and none found, its clock at zero, no howl so far, two seconds of
  patience, and the engineer where he started before.
- Only tested: when a ring back is offered, that each one is counted, and that it puts her, the
  doors and the meter back.
- Proved: her torch lights whatever is within 250 cm of her, in her own room, and nothing else. A
  radio is found at the first tick when it's in sight, and stays found for that try.
- Only tested: that a radio is in sight just when the torch lights it or its switch.
- Proved: recording a score puts its show first, with the better of its two scores. The others keep
  their scores and their order, and only a 31st drops the last. See `scorebook.stet`.
- Proved: among the 30 numbers kept, only a quicker win replaces a win, and recording a win always
  leaves a win as the best.
- Only tested: saving the scores and reading them back, and which of the older ones count as wins.
- Only tested: how much louder the engineer's decibels make her, when a score is recorded, which
  numbers are accepted, and all that's shown or hidden in the dark.

**The real output never passes a comfortable volume.**

- Proved: every sample that the page's player, the deck, gives the audio device is at most 0.3 of
  full scale, which is about -10 dB. That holds live and in a replay, at any volume, however wild
  the echo gets. Giving out those samples never panics. See `deck.stet` and `limit.stet`.
- Proved: every sample in a saved file has the same limit. The file's header, which tells other
  programs how to read them, is only tested. See `wav.stet`.
- Checked by the compiler: no file but `speaker.stet` can call the browser's sound functions.
- Only tested: that `speaker.stet` plays the deck and nothing else, and that no view has a tag such
  as `<audio>`, which the compiler would allow.
- Only tested: how loud it seems, since the proved limit is on peaks. A howl is equally loud in every
  house, and in Doris's kitchen it's under 9 dB louder than the speech before it. No page can limit
  the device's own volume knob.

**The player hears what the page shows.** All of this is only tested.

- The slider sets the volume, down to silence. The sound stops for a hold, the help, a change of
  line, and a replay that's paused or closed. A new call or try has nothing of the last one in it. A
  replay is the sound of each live try, without holds or waits, and keeps step with its picture after
  a jump, an arrow or a pause.
- `speaker.tests` checks those by listening. The page's orders go through the port `Cable`, where a
  test puts a real deck that plays by the page's clock. There the replay matches sample for sample.
  A real device is told what to play as the frames come, so its timing can differ a little.
- `test/real_output.mjs` covers the rest of the way, by measuring what the built page sends to the
  loudspeaker: the limit during a howl at full volume and in its replay, the side that the howl is
  on, and silence at no volume. `test/longest_show.mjs` plays five calls and a ring back, of nearly
  90 seconds each, and checks that the page keeps responding while they're replayed and saved.
- `test/leaving_a_replay.mjs` hides, freezes and leaves the built page during a replay. Afterwards
  that has to be paused and silent, or else within a second of its sound.
- If the browser refuses to resume the sound, as a busy phone may, the page says so, and tries again
  whenever a call or a replay starts or goes on. `test/interrupted_sound.mjs` simulates that.

With forced colors, dark or light, the host's patience and the radios' bars show their whole length
and how full they are. `test/high_contrast.mjs` tests that on the pixels of the built page.

Everything else is only tested: the sliding, the doors, the controls, the dials, the voices, the
bumps and chimes, and that a robot can earn three stars in every house. The sound has been measured,
but nobody has judged it by ear.

## How it's made

| In site/src | |
|-|-|
| `rules/` | A call and a show as plain values, moved on 60 times a second. |
| `sound/` | The voice, the feedback loop and the limit, as plain functions on samples. |
| `callers/` | Each caller's house and script. |
| `overnight/` | The houses that a show's number gives. Changing them changes what saved scores mean. |
| `views/` | What's drawn. |
| The top | The page's state: the game, the booking of a show, the controls, the replay and the speaker. |

The echo is a real delay loop, with a tap for each radio. The meter follows a simpler model with the
same gain, and as it nears the top, a whistle is fed into the loop so that the two agree. The replay
is synthesized again, tick by tick, just as the live sound was. It's in mono, since it came down a
phone line, where the player also hears which side each echo is on.

The page uses Stet's look, icons, tabs, dialog and shortcuts, and a data_table for the past shows.
The cards for a pause and a result aren't dialogs, since those are modal, and the switchboard and the
volume should stay in reach. The result is under the house in a window of more than 760 by 480, and
over it in a smaller one. The radios' bars aren't a data_table, since they're meters, with nothing to
sort or filter.
