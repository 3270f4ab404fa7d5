#!/usr/bin/env node
// Steering goes by where a key is, and a shortcut goes by what it types. A page test only has an
// American keyboard, so this tries others on the built page.
import assert from "node:assert/strict";
import { withPage } from "./support/page.mjs";

const seconds = `parseFloat(document.querySelector(".time dd").textContent)`;

await withPage(async ({ run, until, click, sendKey }) => {
  await click("Take the call");
  await until(`${seconds} > 1`);

  // This is the key that steers down, on a Colemak keyboard.
  await sendKey("rawKeyDown", "r", 0, "KeyS");
  await sendKey("keyUp", "r", 0, "KeyS");
  assert((await run(seconds)) > 1, "steering down shouldn't start the call over");
});
