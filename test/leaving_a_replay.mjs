#!/usr/bin/env node
// The browser keeps a page that's left, with its sound stopped, and wakes it on Back. A page test
// can't do that, so this leaves a replay on the built page, and listens when it returns.
import assert from "node:assert/strict";
import { setTimeout as sleep } from "node:timers/promises";
import { button, withPage } from "./support/page.mjs";

const position = `+document.querySelector("[aria-label=Position]")?.value`;

await withPage(async ({ send, run, until, click, sendKey }) => {
  await click("Take the call");
  await sendKey("rawKeyDown", "ArrowUp", 38);
  await until(`document.body.textContent.includes("The host hung up")`);
  await sendKey("keyUp", "ArrowUp", 38);

  await click("Hear the broadcast");
  await until(`${position} >= 90`);
  await run(`addEventListener("pagehide", () => { window.leftAt = ${position}; peaks.splice(0) })`);
  await send("Page.navigate", { url: "data:text/html,Elsewhere" });
  await sleep(3000);
  await run("history.back()");
  await until("window.peaks?.length > 15");

  // The meter's first few blocks may be from before.
  assert.equal(await run("Math.max(...peaks.slice(3))"), 0, "the replay should be silent");
  assert(await run(`!!${button("Play")}`), "the replay should be paused");
  assert((await run(`Math.abs(${position} - leftAt)`)) < 60, "the replay should be where it was left");
});
