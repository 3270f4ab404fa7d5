#!/usr/bin/env node
// Plays the worst kind of call on the built page at full volume, and then its replay. It measures
// everything that's connected to the loudspeaker, which page tests can't hear.
import assert from "node:assert/strict";
import { setTimeout as sleep } from "node:timers/promises";
import { withTab } from "./support/chromium.mjs";

const ceiling = Math.fround(0.3);

// This runs in the page, before the page's own script. It notes the peak of each block of sound.
function tapLoudspeaker() {
  window.peaks = [];
  const connect = AudioNode.prototype.connect;
  let meter;
  AudioNode.prototype.connect = function (target, ...rest) {
    if (target instanceof AudioDestinationNode) {
      meter ??= this.context.createScriptProcessor(4096, 2, 2);
      meter.onaudioprocess = ({ inputBuffer }) => {
        const samples = [...inputBuffer.getChannelData(0), ...inputBuffer.getChannelData(1)];
        window.peaks.push(Math.max(...samples.map(Math.abs)));
      };
      connect.call(this, meter);
      connect.call(meter, target);
    }
    return connect.call(this, target, ...rest);
  };
}

await withTab(process.env.SITE, async (send, url) => {
  const run = async (expression) =>
    (await send("Runtime.evaluate", { expression, userGesture: true, returnByValue: true })).result.value;
  const until = async (condition) => {
    for (let tries = 0; !(await run(condition)); tries++) {
      assert(tries < 1200, `never true: ${condition}`);
      await sleep(100);
    }
  };
  const button = (label) => `[...document.querySelectorAll("button")].find(it => it.textContent == "${label}")`;
  const keyDown = (key, keyCode) =>
    send("Input.dispatchKeyEvent", { type: "rawKeyDown", key, code: key, windowsVirtualKeyCode: keyCode });
  const checkPeak = async (name) => {
    await until("peaks.length > 10 && peaks.slice(-10).every(peak => peak == 0)");
    const peak = await run("Math.max(...peaks.splice(0))");
    console.log(`The ${name} peaked at ${peak.toFixed(3)}, and ended in silence.`);
    assert(peak > ceiling / 3, "the howl should be heard");
    assert(peak <= ceiling, "the howl should be comfortable");
  };

  await send("Page.enable");
  await send("Page.addScriptToEvaluateOnNewDocument", { source: `(${tapLoudspeaker})()` });
  await send("Page.navigate", { url });
  await until(`!!${button("Take the call")}`);
  await run(`document.querySelector("[aria-label=Volume]").focus()`);
  await keyDown("End", 35);
  await run(`${button("Take the call")}.click()`);

  // Going straight up pins her beside the kitchen radio, and misses its switch.
  await keyDown("ArrowUp", 38);
  await until(`document.body.textContent.includes("The host hung up")`);
  await checkPeak("live call");

  await run(`${button("Hear the broadcast")}.click()`);
  await until(`!!document.querySelector("[aria-label=Play]")`);
  await checkPeak("replay");
});
