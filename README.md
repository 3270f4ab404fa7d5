# Turn Your Radio Down

This is a game for the ears, played in a web page. A talk show caller is live on the air, and every
radio in her house repeats her a moment late. Whatever reaches her phone goes round again. You slide
her over each radio's switch before the echo becomes a howl and the host hangs up.

Five callers each have their own line and house, and there's an overnight show that's played in the
dark. The page synthesizes all of its sound.

## Run it

You need Stet, and Node 22.15 or later. Run this, and open http://127.0.0.1:8080.

    stet run --watch

## Play a first call

1. Doris is standing by, with three radios playing. Click **Take the call**.
2. Hold the up arrow, and don't let go. She slides into the kitchen, misses its green switch, and
   stops beside the radio. The dots on the floor are the sound, and among red ones the echo keeps
   growing. It becomes a howl, and after about nine seconds the host hangs up.
3. Click **Try again**, and this time hold the mouse where she should go. Lead her up to the
   kitchen's switch, right through the shut door to the bedroom's, and down to the living room's.
4. The result says "Peace at last". That earns a star. Doing it without a howl earns a second, and
   doing it within 15 seconds earns a third.
5. Click **Hear the broadcast** to replay the call as the listeners heard it, or **Next caller**.

This command plays the first two steps by itself, in Chromium:

    stet eval site/src/app.stet --for 2m <<'END'
    tab = open_tab("/"); tab.set_frame_rate(12); tab.click("Take the call"); tab.key_down("up"); wait(10s); tab.texts(css(".notice :is(h2, p)"))
    END

Its answer is `["The host hung up", "0 of 3 radios off in 8.6 s"]`, followed by all that's on the
screen.

## The rules

### A call

- A call moves on in ticks, 60 to a second. Socks have no brakes, but rugs grip. Doors swing either
  way when they're bumped.
- Every radio starts on, and goes off at the first tick that leaves her within 60 cm of its switch.
  It counts once, stays off for that try, and keeps its time.
- The call is won, or cleared, when the last radio goes off, even if it would also be lost at that
  tick. Otherwise the host hangs up at a tick of howl that leaves him no patience, or the news comes
  on after 90 seconds. After that, neither the switches nor the ending change.
- The host begins with four seconds of patience, and each tick of howl costs him a tick. Howl at the
  tick of the last switch counts, and later howl doesn't.
- On her own line, a caller earns a star for winning, another for winning without a howl, and
  another for winning within her own time. The browser remembers her most stars and her shortest
  time.

### The echo

- Sound goes in straight lines from a radio, through the middles of doorways, to the phone. Each
  echo takes the route that loses least, through the doors as they stand now. That's how the brief's
  "quietest-loss" is read. A radio has no echo just when it's off or has no route.
- Distance, corners, furniture and doors all take something from an echo, and so give shelter. A
  doorway loses 13.5 dB, either way, when its door is shut, and 1.5 dB when that's wide open or
  there's none.
- The engineer slowly turns her up, so the red dots spread. The dots are measured in turns, and lag
  by about ten frames.

### The overnight show

- A show is five calls in a row, and it's won when the fifth house is cleared. A lost call ends it,
  unless she's rung back.
- Its number, from 1 to 99999999, alone decides the houses. The page offers today's local date.
  Spaces round a number, and zeros before it, are ignored.
- The houses have 4, 5, 6, 7 and 8 radios, in three to six rooms. The fourth has at least five
  rooms, and the fifth has six. She starts in a room with no radio and its doors shut, and she can
  always slide to every switch.
- The lights are out until a call ends. Her torch reaches 250 cm, within her own room, and the dots
  show only there. No radio starts found. One is found once it or its switch is in the torchlight,
  and stays found for that try. Each playing radio has a mark beside her, which points to where its
  echo arrives from, and grows with its loudness.
- Each call has its own 90 seconds, and the engineer starts each 1 dB higher than the last.
- The host's patience is for the whole show. A try that's cleared without a howl gives one second
  back, up to four. With none left, he hangs up at the first tick of howl.
- Starting over begins the whole show again, with a new chance to ring back, and takes its first
  call at once. A change of line abandons the show. Neither records the call that it cuts short.

**Ringing her back.** Once in a show, after the host has hung up, you can ring her back, before or
after hearing the broadcast. That isn't offered after the news. She waits for a second try under the
same call number. Her house, her 90 seconds and the engineer are as they first began, there has been
no howl, and the host has two seconds of patience.

**The score.**

- The score is the number of different radios that have gone off in the show. A ring back leaves it
  as it stood. A radio from the lost try has to be switched off again, but it doesn't score again,
  so a show can reach 30 of 30 and still be lost.
- Its time is the time on the air when the last of those radios first went off. That counts every
  try up to its ending, lost or not. Holds, last words and waits don't count.
- It's recorded whenever a try ends, even if it's 0. The browser keeps the best for each of the 30
  numbers that were most recently recorded, whether or not that bettered them.
- A won show beats any that wasn't won. Otherwise more radios is better, and then less time. The
  result and Past shows both say when the best is a win. A score that was saved before the page kept
  track of wins counts as one just when it has 30 radios.

Shelter pays. Of shows 1 to 20, a robot that rushes to the nearest switch at 300 cm a second wins 6
and loses 14. When it also shelters, it wins 16 and loses 4. Neither rings her back.

### The replay

- A finished call or show can be replayed with the lights on, and saved as a WAV file. That
  broadcast has every try in order, each with its last words, even if you moved on before they'd
  been said. It has no holds or waits. It's in mono, though live you also hear which side each echo
  is on.
- Its sound keeps step with its picture, after a jump, an arrow or a pause too.
- It plays on behind another tab. If you leave for another page, Back finds it paused where it was
  left. It's also paused if the browser freezes its tab.

### The controls

- Steer with the arrow keys or W A S D, hold the mouse where she should go, or drag a finger.
- P puts her on hold or pauses a replay, R starts over, and ? shows the help.
- While she's on the air, the arrows steer wherever the focus is, and no key changes the line. To
  change it, click, or put her on hold first. To set the volume by keyboard then, use Page Up, Page
  Down, Home or End on its slider.
- On a replay's position slider, left or down goes back a second, and right or up goes on one. A
  replay that's playing plays on from there, and a paused one stays paused.
- W A S D go by their places on any keyboard, and only ever steer. So on Colemak, where one of them
  types R, start over by the button.

### What you hear and see

- However wild the echo gets, no sample passes 0.3 of full scale, which is about -10 dB. The slider
  sets the volume, down to silence.
- The sound stops for a hold, the help, a change of line, and a replay that's paused or closed. A
  new call or try has nothing of the last one in it. Once the host or the news has cut her off, no
  radio, sock, bump or switch is heard.
- If the browser refuses to resume the sound, as a busy phone may, the page says so, and tries again
  whenever a call or a replay starts or goes on.
- The result is under the house in a window of more than 760 by 480, and over it in a smaller one.
- In a high contrast theme, dark or light, the host's patience and the radios' bars show their whole
  length and how full they are.

## Limits

- Stet's pages are experimental, and this one has only been tried in Chromium.
- The sound needs https, or the loopback address. It has been measured, but nobody has judged it by
  ear, and no page can limit the device's own volume knob.
- P and R need a keyboard that types those letters. Their buttons work with any.
- The longest show takes about ten seconds to rewind, and the page keeps responding meanwhile. It
  takes nearly a gigabyte of memory to replay and save, which hasn't been tried on a phone.

## What is proved, and what is only tested

    stet prove --thorough
    stet test --thorough --scripts    # needs Chromium, and takes about a quarter of an hour

The proofs are about the plain functions in `rules/`, `sound/` and `overnight/`, and hold for every
input. They all rely on these things, which are only tested:

- The page gives those functions the right values, and shows, plays and saves their answers.
- Each tick of a broadcast moves its call on by exactly one tick.
- She moves as she should, distances are measured rightly, and each spot is put in the right room.
- The echoes add up, move the meter and count as a howl when they should.
- The functions never hang or panic, except where that's called proved.

### The echo

- It's proved that after every tick, each echo takes a real route that loses least, turns at its
  corners, and is as loud as its radio less that loss, and that no echo is missing. Each doorway is
  rated by its own door, as above, and opening doors further never makes an echo lose more.
- It's proved that while she's on the line, each tick's own echoes move the meter on, and the
  synthesizer is told to play each radio in proportion to its echo. Once she's cut off, it's given
  nothing from her house.
- How much a route loses is only tested, including that a doorway's rating is counted at all. So are
  which rooms a doorway joins and where, how loud the echoes are as a whole, and the sound and the
  pictures that are made from them.

### A call

- The rules for the switches, the ending, the host's patience and the stars are proved. The count
  always equals the number of radios that are off, and recording a call keeps its caller's bests and
  changes nobody else's.

### A show

- Each house is checked as it's drawn, and redrawn if it fails. It's proved that one which passes
  has a lane from her start to each switch, 30 cm clear of every barrier, with three to six rooms,
  the right number of radios, and none in sight of her start.
- It's only tested that the barriers are the walls, the furniture, the radios and each door at
  either end of its swing, and that she can really slide along a lane. So is that houses are soon
  found, are furnished, vary, and stay the same for a number. The last two houses' sizes and her
  starting room are tested in shows 1 to 200.
- It's proved that the next call begins with the patience that's left, every radio on and its clock
  at zero. A show never counts two ring backs, and a second try's radios, clock, howl, patience and
  engineer start as the rule says.
- It's only tested when a ring back is offered, that each one is counted, and that it puts her, the
  doors and the meter back. So are which numbers are accepted, and how much louder a decibel makes
  her.
- It's proved what the torch lights, and that a radio is found from the first tick when it's in
  sight. What counts as in sight, and all that's shown or hidden in the dark, is only tested.

### The score

- The rules for its radios and its time are proved, through a ring back too. So is that it's a win
  just when the fifth house has been cleared, and never while a radio is playing. That a win has 30
  radios is checked each time that a score is worked out.
- It's proved that recording a score puts its show first, with the better of its two scores, and
  leaves the others as they were, except that a 31st drops the last. Among those kept, only a
  quicker win replaces a win, and a win is never passed over for a loss.
- It's only tested when a score is recorded, how scores are saved and read back, which older ones
  are wins, and that a show without a ring back scores the sum of its calls.

### The volume

- The limit is proved for every sample in a saved file, and for every one that the page's player,
  the deck, gives the audio device, at any volume. Giving those out never panics. The compiler
  checks that only `speaker.stet` can call the browser's sound functions.
- It's only tested that `speaker.stet` plays nothing but the deck, that no view has a tag such as
  `<audio>`, and that a saved file's header is right.
- How loud it seems is only tested, since the limit is on peaks. A howl is equally loud in every
  house, and in Doris's kitchen it's under 9 dB louder than the speech before it.

### Everything else

The rest is only tested. That includes the sliding, the doors, the controls, the dials, the voices,
the bumps and chimes, the replay, and that a robot can earn three stars in every house.

- The tests in `by_ear/` listen to the page, through a real deck that plays by the page's clock.
  There a replay matches the live sound, sample for sample. A real device is told what to play as
  the frames come, so its timing can differ a little.
- The scripts in `test/` drive the built page. They measure what reaches the loudspeaker, read the
  bars' pixels in high contrast, try other keyboards, interrupt the sound, and replay and save the
  longest show. After they hide, freeze or leave a replay, it has to be paused and silent, or else
  within a second of its sound.

## How it's made

| In site/src | What's there |
|-|-|
| `rules/` | A call, and a broadcast of one call or five, as plain values that move on a tick at a time. |
| `sound/` | The voice, the feedback loop and the limit, as plain functions on samples. |
| `callers/` | Each caller's house, script and outfit. |
| `overnight/` | The houses that a show's number gives. Changing them changes what saved scores mean. |
| `views/` | What's drawn. |
| `game.stet` | The phases of the line or the show that's chosen, which `program.stet` describes. |
| `keys.stet` | Who gets each key. |
| The rest | The frame loop, the tape and its replay, the records, the booking, the steering and the speaker. |

The echo is a real delay loop, with a tap for each radio. The meter follows a simpler model with the
same gain, and as it nears the top, a whistle is fed into the loop so that the two agree. A replay
is synthesized again, tick by tick, just as the live sound was.

The page uses Stet's look, icons, tabs, dialog and shortcuts, and a data_table for the past shows.
The cards for a pause and a result aren't dialogs, since those are modal, and the switchboard and
the volume should stay in reach. The radios' bars aren't a data_table, since they're meters, with
nothing to sort or filter.

`stet release` writes the finished site to site/dist.
