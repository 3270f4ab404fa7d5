#!/usr/bin/env node
// While a phone is using its loudspeaker for something else, it suspends a page's sound, and refuses
// to resume it. This does the same to the built page, and listens for the sound to come back.
import assert from "node:assert/strict";
import { withPage } from "./support/page.mjs";

// This runs in the page.
function actLikePhone() {
  window.AudioContext = class extends AudioContext {
    constructor() {
      super();
      window.interrupt = () => ((window.isBusy = true), this.suspend());
    }
    resume() {
      return window.isBusy ? Promise.reject(new DOMException("Busy", "InvalidStateError")) : super.resume();
    }
  };
}

const warning = `document.querySelector(".alert")?.textContent`;

await withPage(async ({ run, until, click, sendKey, loseDorisCall }) => {
  // The meter's first few blocks may be from before.
  const isHeard = "peaks.slice(3).some(peak => peak > 0)";
  const untilHeard = async () => {
    await run("peaks.splice(0)");
    await until(`${isHeard} && !${warning}`);
  };
  const clickWhileBusy = async (label) => {
    await run("interrupt()");
    await click(label);
    await until(`!!${warning}`);
    assert.doesNotMatch(await run(warning), /https/, "the warning shouldn't blame the address");
    await run("isBusy = false");
  };
  const checkRecovery = async (refused, stop, start) => {
    await clickWhileBusy(refused);
    await click(stop);
    await click(start);
    await untilHeard();
  };

  await run(`(${actLikePhone})()`);
  await click("Take the call");
  await untilHeard();
  for (const label of ["Back on the air", "Start over"]) {
    await click("Hold");
    await checkRecovery(label, "Hold", "Back on the air");
  }

  await loseDorisCall();
  await checkRecovery("Hear the broadcast", "Pause", "Play");
  await click("Pause");
  await checkRecovery("Play", "Pause", "Play");

  await click("Done");
  await clickWhileBusy("Try again");
  await run(`document.querySelector("[aria-label=Volume]").focus()`);
  await sendKey("rawKeyDown", "Home", 36);
  await click("Hold");
  await run("peaks.splice(0)");
  await click("Back on the air");
  await until("peaks.length > 15");
  assert(!(await run(isHeard)), "a volume that was set during an interruption should hold");
});
