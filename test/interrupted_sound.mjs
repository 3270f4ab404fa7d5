#!/usr/bin/env node
// While a phone is using its loudspeaker for something else, it suspends a page's sound, and refuses
// to resume it. This does the same to the built page, and listens for the sound to come back.
import { withPage } from "./support/page.mjs";

// This runs in the page.
function actLikePhone() {
  window.AudioContext = class extends AudioContext {
    constructor() {
      super();
      window.interrupt = () => ((window.isBusy = true), this.suspend());
    }
    resume() {
      return window.isBusy ? Promise.reject(new DOMException("Busy", "InvalidStateError")) : super.resume();
    }
  };
}

const warning = `document.querySelector(".alert")?.textContent`;

await withPage(async ({ run, until, click }) => {
  const untilHeard = async () => {
    await run("peaks.splice(0)");
    await until("peaks.slice(3).some(peak => peak > 0)");
  };

  await run(`(${actLikePhone})()`);
  await click("Take the call");
  await untilHeard();
  await click("Hold");
  await run("interrupt()");
  await click("Back on the air");
  await until(`!!${warning}`);
  await click("Hold");
  await run("isBusy = false");
  await click("Back on the air");
  await untilHeard();
});
