#!/usr/bin/env node
// Plays the worst kind of call on the built page at full volume, then its replay, and then a quiet
// call. It measures everything that's connected to the loudspeaker. Page tests listen to a deck of
// their own, so only this covers the way from the page to the audio thread, and out.
import assert from "node:assert/strict";
import { button, withPage } from "./support/page.mjs";

const ceiling = Math.fround(0.3);

await withPage(async ({ run, until, click, sendKey, loseDorisCall }) => {
  const pressOnVolume = async (key, keyCode) => {
    await run(`document.querySelector("[aria-label=Volume]").focus()`);
    await sendKey("rawKeyDown", key, keyCode);
  };
  const untilSilent = () => until("peaks.length > 10 && peaks.slice(-10).every(peak => peak == 0)");
  const checkPeak = async (name) => {
    await untilSilent();
    const peak = await run("Math.max(...peaks.splice(0))");
    console.log(`The ${name} peaked at ${peak.toFixed(3)}, and ended in silence.`);
    assert(peak > ceiling / 3, "the howl should be heard");
    assert(peak <= ceiling, "the howl should be comfortable");
  };

  await pressOnVolume("End", 35);
  await click("Take the call");
  await loseDorisCall();
  await checkPeak("live call");
  const [left, right] = await run("energy");
  assert(left > 1.5 * right, "the howl should come from her left, where the radio is");

  await click("Hear the broadcast");
  await until(`!!document.querySelector("[aria-label=Play]")`);
  await checkPeak("replay");

  await click("Done");
  await click("Try again");
  await until("peaks.at(-1) > 0");
  await pressOnVolume("Home", 36);
  await untilSilent();
  assert(await run(`!!${button("Hold")}`), "the slider should silence a call that's still going on");

  assert.deepEqual(await run("sources"), ["AudioWorkletNode"], "only the deck should be played");
});
