#!/usr/bin/env node
// Steering goes by where a key is, and a shortcut goes by what it types. A page test only has an
// American keyboard, so this tries others on the built page.
import assert from "node:assert/strict";
import { withPage } from "./support/page.mjs";

const lamp = `document.querySelector(".lamp").textContent`;
const seconds = `parseFloat(document.querySelector(".time dd").textContent)`;

await withPage(async ({ run, until, click, sendKey }) => {
  const press = async (character, place) => {
    await sendKey("rawKeyDown", character, 0, place);
    await sendKey("keyUp", character, 0, place);
  };

  await click("Take the call");
  await until(`${seconds} > 1`);

  // With no more frames, the call can't come to its own end on a slow machine.
  await run("window.requestAnimationFrame = () => 0");

  for (const place of ["KeyW", "KeyA", "KeyS", "KeyD"]) {
    for (const character of "abcdefghijklmnopqrstuvwxyz?/.,;'") {
      const before = await run(seconds);
      await press(character, place);
      const isUndisturbed = (await run(lamp)) == "On air" && (await run(seconds)) >= before;
      assert(isUndisturbed, `${place} should only steer, though it types ${character}`);
    }
  }

  // This is where Colemak has its P.
  await press("p", "KeyR");
  assert.equal(await run(lamp), "On hold", "any other key should go by what it types");
});
