#!/usr/bin/env node
// Plays about the longest show that there can be on the built page, with a ring back. Then it
// replays it, jumps about and saves it, and checks that the page never stops responding.
import assert from "node:assert/strict";
import { setTimeout as sleep } from "node:timers/promises";
import { calls, lostTry, number } from "./support/long_show_keys.mjs";
import { withPage } from "./support/page.mjs";

// In milliseconds. These leave room for a busy machine: an idle one gives about 150 and 30.
const longestStall = 2000;
const longestUsualGap = 300;

// This runs in the page. Until `isManual` is cleared, frames come only from `play`, and each takes a
// tenth of a second.
function takeOver() {
  const realFrame = window.requestAnimationFrame.bind(window);

  // A timer that's set by another timer waits 4 ms at least, so each is set from a message.
  const { port1, port2 } = new MessageChannel();
  const settle = () =>
    new Promise((resolve) => {
      port1.onmessage = () => setTimeout(resolve);
      port2.postMessage(null);
    });
  let waiting = [];
  let now = performance.now();
  window.isManual = true;
  window.requestAnimationFrame = (callback) => (isManual ? -waiting.push(callback) : realFrame(callback));
  window.frame = async () => {
    now += 100;
    for (const callback of waiting.splice(0)) callback(now);
    await settle();
  };
  window.play = async (digits) => {
    await settle();
    await frame();
    for (const digit of digits + "4") {
      const keys = { ArrowUp: digit < 3, ArrowDown: digit > 5, ArrowLeft: digit % 3 == 0, ArrowRight: digit % 3 == 2 };
      for (const [code, isDown] of Object.entries(keys)) {
        scene.dispatchEvent(new KeyboardEvent(isDown ? "keydown" : "keyup", { code, key: code, bubbles: true }));
      }
      await frame();
    }
  };
  window.enter = (selector, value) => {
    const field = document.querySelector(selector);
    field.value = value;
    field.dispatchEvent(new Event("input", { bubbles: true }));
  };

  // How long the page went between chances to respond.
  window.gaps = [];
  let last = performance.now();
  setInterval(() => {
    gaps.push(performance.now() - last);
    last = performance.now();
  }, 5);

  // This keeps the saved file, and downloads nothing.
  const addressOf = URL.createObjectURL;
  URL.createObjectURL = (file) => addressOf(file.size > 1e6 ? ((window.saved = file), new Blob()) : file);
  HTMLAnchorElement.prototype.click = () => {};
}

await withPage(async ({ run, until, click }) => {
  const timed = async (name, steps) => {
    await run("gaps = []");
    const started = Date.now();
    await steps();
    const taken = Date.now() - started;
    await sleep(1000);
    const gaps = (await run("gaps")).map(Math.round).sort((a, b) => a - b);
    const [usual, longest] = [gaps[gaps.length >> 1], gaps.at(-1)];
    console.log(`${name} took ${taken} ms. The page's usual gap was ${usual}, and its longest ${longest}.`);
    assert(usual < longestUsualGap && longest < longestStall, "the page should keep responding");
  };

  await run(`(${takeOver})()`);
  await timed("Choosing the show", async () => {
    await click("OvernightLights out");
    await run(`enter("form input", ${number})`);
  });
  const tries = calls.toSpliced(4, 0, lostTry);
  for (const [index, digits] of tries.entries()) {
    await timed(`Try ${index + 1}`, async () => {
      if (index > 0) await click(tries[index - 1] == lostTry ? "Ring her back" : "Next caller");
      await click("Take the call");
      await run(`window.isPlayed = false; play("${digits}").then(() => isPlayed = true)`);
      await until("isPlayed");
    });
  }

  // Seven radios went off in both tries of the last call.
  assert.equal(await run(`document.querySelector(".notice p").textContent`), "30 of 30 radios off in 530.6 s");
  await run("isManual = false; frame()");
  await timed("Opening the replay", async () => {
    await click("Hear the broadcast");
    await until(`!!document.querySelector(".waveform")`);
  });

  const ticks = await run(`+document.querySelector("[aria-label=Position]").max`);
  for (const [index, turn, score] of [[5, 5, 29], [0, 1, 0], [4, 5, 22], [3, 4, 15]]) {
    await timed(`Jumping to try ${index + 1}`, async () => {
      await run(`enter("[aria-label=Position]", ${Math.round((ticks * (index + 0.01)) / tries.length)}); window.heard = peaks.length`);
      await until(`document.querySelector(".score dd").textContent == "${score} of 30"`);
      await until(`document.querySelector(".call-number dd").textContent == "${turn} of 5" && peaks.slice(heard).some(peak => peak > 0)`);
    });
  }

  await timed("Saving", async () => {
    await click("Save");
    await until("!!window.saved");
  });
  assert.equal(await run("saved.size"), 44 + ticks * 400 * 2);
  assert((await run("Math.max(...peaks)")) <= Math.fround(0.3), "the whole show should be comfortable");
});
