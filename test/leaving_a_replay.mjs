#!/usr/bin/env node
// The browser stops the sound of a page that's left or frozen, while the clock goes on. A page test
// can't do that, so this goes away from a replay on the built page in each way, and listens after.
import assert from "node:assert/strict";
import { setTimeout as sleep } from "node:timers/promises";
import { button, withPage } from "./support/page.mjs";

const slider = `document.querySelector("[aria-label=Position]")`;
const position = `+${slider}?.value`;

// A second leaves room for a busy machine, and each absence is twice as long.
const slackTicks = 60;
const absenceMs = 2000;

// This runs in the page. It notes when the replay was last sounding and last rolling, and when the
// browser stopped it.
function watch() {
  const note = peaks.push.bind(peaks);
  peaks.push = (peak) => {
    if (peak > 0) window.lastHeard = performance.now();
    if (document.querySelector("[aria-label=Pause]")) window.lastRolling = performance.now();
    return note(peak);
  };
  document.addEventListener("freeze", () => (window.stoppedAt = performance.now()));
}

await withPage(async ({ send, run, until, click, loseDorisCall }) => {
  const hide = () => send("Target.createTarget", { url: "about:blank" });
  const show = async () => {
    await send("Page.bringToFront");
    await until(`document.visibilityState == "visible"`);
  };
  const leave = async () => {
    await send("Page.navigate", { url: "data:text/html,Elsewhere" });
    await sleep(absenceMs);
    await run("history.back()");
    await until("!!window.peaks");
  };
  const freeze = async () => {
    await send("Page.setWebLifecycleState", { state: "frozen" });
    await sleep(absenceMs);
    await send("Page.setWebLifecycleState", { state: "active" });
  };

  const checkPausedAt = async (tick, name) => {
    await run("peaks.splice(0)");
    await until("peaks.length > 10");

    // The meter's first few blocks may be from before.
    assert.equal(await run("Math.max(...peaks.slice(3))"), 0, `${name}, it should be silent`);
    assert(await run(`!!${button("Play")}`), `${name}, it should be paused`);
    assert(Math.abs((await run(position)) - tick) < slackTicks, `${name}, it should be where its sound stopped`);
  };

  // If the sound and the picture are in step, they come to the end of the tape together.
  const checkInStep = async (name) => {
    await until(`${position} == ${slider}.max && !!${button("Play")}`);
    await run("peaks.splice(0)");
    await until("peaks.length > 10 && peaks.slice(-10).every(peak => peak == 0)");
    const lag = await run("(lastHeard - lastRolling) * 0.06");
    console.log(`${name}, the sound ended ${Math.round(lag)} ticks after the picture.`);
    assert(Math.abs(lag) < slackTicks, `${name}, it should keep step`);
  };

  await run(`(${watch})()`);
  await click("Take the call");
  await loseDorisCall();

  await click("Hear the broadcast");
  await until(`${position} > 0`);
  await click("Pause");
  const lastTick = await run(`+${slider}.max`);
  for (const [name, isHidden, goAway] of [
    ["After Back", false, leave],
    ["After being hidden", true, null],
    ["After being hidden and then frozen", true, freeze],
    ["After being hidden and then left", true, leave],
  ]) {
    // The last four seconds are enough.
    await run(`${slider}.value = ${lastTick - 240}`);
    for (const event of ["input", "change"]) {
      await run(`${slider}.dispatchEvent(new Event("${event}", { bubbles: true }))`);
    }

    await click("Play");
    await until(`${position} > ${lastTick - 240}`);
    const [seenAt, seenTick] = await run(`[performance.now(), ${position}]`);
    if (isHidden) {
      await hide();
      await until(`document.visibilityState == "hidden"`);
      await sleep(absenceMs);
    }

    await goAway?.();
    await show();
    if (goAway) {
      const ticksPlayed = ((await run("stoppedAt")) - seenAt) * 0.06;
      await checkPausedAt(Math.min(seenTick + ticksPlayed, lastTick), name);
      await click("Play");
    }

    await checkInStep(name);
  }

  // With no answer from a worker, the tape is still being rewound when the page is left.
  await run(`{
    const post = Worker.prototype.postMessage;
    Worker.prototype.postMessage = function (...message) {
      addEventListener("pageshow", () => post.apply(this, message), { once: true });
    };
    addEventListener("pagehide", () => (Worker.prototype.postMessage = post));
  }`);
  await click("Done");
  await click("Hear the broadcast");
  await until(`document.body.textContent.includes("Rewinding")`);
  await leave();
  await until(`!!document.querySelector(".waveform")`);
  await checkPausedAt(0, "After Back while it was rewinding");
});
