#!/usr/bin/env node
// Plays the worst kind of call on the built page at full volume, then its replay, and then a quiet
// call. It measures everything that's connected to the loudspeaker. Page tests listen to a deck of
// their own, so only this covers the way from the page to the audio thread, and out.
import assert from "node:assert/strict";
import { setTimeout as sleep } from "node:timers/promises";
import { withTab } from "./support/chromium.mjs";

const ceiling = Math.fround(0.3);

// This runs in the page, before the page's own script. It notes what's connected, the peak of each
// block of sound, and each channel's energy.
function tapLoudspeaker() {
  window.sources = [];
  window.peaks = [];
  window.energy = [0, 0];
  const connect = AudioNode.prototype.connect;
  let meter;
  AudioNode.prototype.connect = function (target, ...rest) {
    if (target instanceof AudioDestinationNode) {
      window.sources.push(this.constructor.name);
      meter ??= this.context.createScriptProcessor(4096, 2, 2);
      meter.onaudioprocess = ({ inputBuffer }) => {
        const channels = [0, 1].map((side) => [...inputBuffer.getChannelData(side)]);
        window.peaks.push(Math.max(...channels.flat().map(Math.abs)));
        channels.forEach((samples, side) => (window.energy[side] += Math.hypot(...samples) ** 2));
      };
      connect.call(this, meter);
      connect.call(meter, target);
    }
    return connect.call(this, target, ...rest);
  };
}

await withTab(process.env.SITE, async (send, url) => {
  const run = async (expression) =>
    (await send("Runtime.evaluate", { expression, userGesture: true, returnByValue: true })).result.value;
  const until = async (condition) => {
    for (let tries = 0; !(await run(condition)); tries++) {
      assert(tries < 1200, `never true: ${condition}`);
      await sleep(100);
    }
  };
  const button = (label) => `[...document.querySelectorAll("button")].find(it => it.textContent == "${label}")`;
  const sendKey = (type, key, keyCode) =>
    send("Input.dispatchKeyEvent", { type, key, code: key, windowsVirtualKeyCode: keyCode });
  const pressOnVolume = async (key, keyCode) => {
    await run(`document.querySelector("[aria-label=Volume]").focus()`);
    await sendKey("rawKeyDown", key, keyCode);
  };
  const untilSilent = () => until("peaks.length > 10 && peaks.slice(-10).every(peak => peak == 0)");
  const checkPeak = async (name) => {
    await untilSilent();
    const peak = await run("Math.max(...peaks.splice(0))");
    console.log(`The ${name} peaked at ${peak.toFixed(3)}, and ended in silence.`);
    assert(peak > ceiling / 3, "the howl should be heard");
    assert(peak <= ceiling, "the howl should be comfortable");
  };

  await send("Page.enable");
  await send("Page.addScriptToEvaluateOnNewDocument", { source: `(${tapLoudspeaker})()` });
  await send("Page.navigate", { url });
  await until(`!!${button("Take the call")}`);
  await pressOnVolume("End", 35);
  await run(`${button("Take the call")}.click()`);

  // Going straight up pins her beside the kitchen radio, and misses its switch.
  await sendKey("rawKeyDown", "ArrowUp", 38);
  await until(`document.body.textContent.includes("The host hung up")`);
  await sendKey("keyUp", "ArrowUp", 38);
  await checkPeak("live call");
  const [left, right] = await run("energy");
  assert(left > 1.5 * right, "the howl should come from her left, where the radio is");

  await run(`${button("Hear the broadcast")}.click()`);
  await until(`!!document.querySelector("[aria-label=Play]")`);
  await checkPeak("replay");

  await run(`${button("Done")}.click()`);
  await until(`!!${button("Try again")}`);
  await run(`${button("Try again")}.click()`);
  await until("peaks.at(-1) > 0");
  await pressOnVolume("Home", 36);
  await untilSilent();
  assert(await run(`!!${button("Hold")}`), "the slider should silence a call that's still going on");

  assert.deepEqual(await run("sources"), ["AudioWorkletNode"], "only the deck should be played");
});
