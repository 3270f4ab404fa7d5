// Opens the built page, with a meter on the loudspeaker, and gives the steps that the scripts share.
import assert from "node:assert/strict";
import { setTimeout as sleep } from "node:timers/promises";
import { withTab } from "./chromium.mjs";

// This runs in the page, before the page's own script. It notes what's connected, the peak of each
// block of sound, and each channel's energy.
function tapLoudspeaker() {
  window.sources = [];
  window.peaks = [];
  window.energy = [0, 0];
  const connect = AudioNode.prototype.connect;
  let meter;
  AudioNode.prototype.connect = function (target, ...rest) {
    if (target instanceof AudioDestinationNode) {
      window.sources.push(this.constructor.name);
      meter ??= this.context.createScriptProcessor(4096, 2, 2);
      meter.onaudioprocess = ({ inputBuffer }) => {
        const channels = [0, 1].map((side) => [...inputBuffer.getChannelData(side)]);
        window.peaks.push(Math.max(...channels.flat().map(Math.abs)));
        channels.forEach((samples, side) => (window.energy[side] += Math.hypot(...samples) ** 2));
      };
      connect.call(this, meter);
      connect.call(meter, target);
    }
    return connect.call(this, target, ...rest);
  };
}

export const button = (label) =>
  `[...document.querySelectorAll("button")].find(it => (it.ariaLabel ?? it.textContent) == "${label}")`;

export function withPage(steps) {
  return withTab(process.env.SITE, async (send, url) => {
    const run = async (expression) =>
      (await send("Runtime.evaluate", { expression, userGesture: true, returnByValue: true })).result.value;
    const until = async (condition) => {
      for (let tries = 0; !(await run(condition)); tries++) {
        assert(tries < 1200, `never true: ${condition}`);
        await sleep(100);
      }
    };
    const click = async (label) => {
      await until(`!!${button(label)}`);
      await run(`${button(label)}.click()`);
    };
    const sendKey = (type, key, keyCode, code = key) =>
      send("Input.dispatchKeyEvent", { type, key, code, windowsVirtualKeyCode: keyCode });

    // Going straight up pins her beside the kitchen radio, and misses its switch. Her call has to be
    // on the air, and `meanwhile` runs with the key held.
    const loseDorisCall = async (meanwhile) => {
      await sendKey("rawKeyDown", "ArrowUp", 38);
      await meanwhile?.();
      await until(`document.body.textContent.includes("The host hung up")`);
      await sendKey("keyUp", "ArrowUp", 38);
    };

    await send("Page.enable");
    await send("Page.addScriptToEvaluateOnNewDocument", { source: `(${tapLoudspeaker})()` });
    await send("Page.navigate", { url });
    await until(`!!${button("Take the call")}`);
    await steps({ send, run, until, click, sendKey, loseDorisCall });
  });
}
