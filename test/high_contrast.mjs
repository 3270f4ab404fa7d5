#!/usr/bin/env node
// A high contrast theme replaces the page's colors. A page test can't turn one on, so this does on
// the built page, and reads the bars from its pixels.
import assert from "node:assert/strict";
import { withPage } from "./support/page.mjs";

// This runs in the page. For each meter, it gives how much of its length stands out from the page
// behind it, and how much of its middle row does, in percent.
async function readMeters(png) {
  const picture = await createImageBitmap(new Blob([Uint8Array.from(atob(png), (it) => it.charCodeAt(0))]));
  const pen = new OffscreenCanvas(picture.width, picture.height).getContext("2d", { willReadFrequently: true });
  pen.drawImage(picture, 0, 0);
  const luminance = (x, y) => {
    const [red, green, blue] = [...pen.getImageData(x, y, 1, 1).data].map((it) => (it / 255) ** 2.2);
    return 0.2126 * red + 0.7152 * green + 0.0722 * blue + 0.05;
  };
  const span = (from, to) => Array.from({ length: Math.round(to - from) }, (_, index) => Math.round(from) + index);
  return [...document.querySelectorAll("[role=meter]")].map((meter) => {
    const box = meter.getBoundingClientRect();
    const [columns, rows] = [span(box.left, box.right), span(box.top, box.bottom)];
    const behind = luminance(columns.at(-1) + 3, rows[0]);
    const standsOut = (x, y) => Math.max(luminance(x, y) / behind, behind / luminance(x, y)) >= 3;
    const percent = (isSeen) => Math.round((100 * columns.filter(isSeen).length) / columns.length);
    return {
      label: meter.ariaLabel,
      value: +meter.ariaValueNow,
      length: percent((x) => rows.some((y) => standsOut(x, y))),
      filled: percent((x) => standsOut(x, rows[rows.length >> 1])),
    };
  });
}

// This runs in the page. It puts her on hold when the host's patience is half gone.
function holdHalfway() {
  const bar = document.querySelector(".patience .bar");
  new MutationObserver((_, observer) => {
    if (bar.ariaValueNow > 50) return;
    observer.disconnect();
    document.querySelector(".desk > button").click();
  }).observe(bar, { attributes: true });
}

await withPage(async ({ send, run, until, click, loseDorisCall }) => {
  // In each theme and layout, every meter has to show its whole length, and be filled as far as it
  // tells a screen reader. This returns how full each one looked.
  const checkMeters = async (count) => {
    let seen;
    for (const [width, height] of [[360, 900], [740, 400], [1200, 800]]) {
      await send("Emulation.setDeviceMetricsOverride", { width, height, deviceScaleFactor: 1, mobile: false });
      for (const theme of ["dark", "light"]) {
        await send("Emulation.setEmulatedMedia", {
          features: [{ name: "forced-colors", value: "active" }, { name: "prefers-color-scheme", value: theme }],
        });
        const { data } = await send("Page.captureScreenshot");
        const expression = `(${readMeters})("${data}")`;
        seen = (await send("Runtime.evaluate", { expression, awaitPromise: true, returnByValue: true })).result.value;
        assert.equal(seen.length, count);
        for (const { label, value, length, filled } of seen) {
          const name = `${label}, ${theme} at ${width} by ${height},`;
          assert(length > 95, `${name} should show its whole length, but shows ${length}%`);
          assert(Math.abs(filled - value) < 5, `${name} should be ${value}% full, but looks ${filled}%`);
        }
      }
    }

    return seen.map((it) => it.filled);
  };

  const [atFirst] = await checkMeters(4);
  assert(atFirst > 95, "his patience should be full at first");

  await run(`(${holdHalfway})()`);
  await click("Take the call");
  await loseDorisCall(async () => {
    await until(`document.body.textContent.includes("Doris is on hold")`);
    const [halfway, kitchen, ...others] = await checkMeters(4);
    assert(Math.abs(halfway - 50) < 5, "half should be left after two seconds of howl");
    assert(kitchen > Math.max(...others), "the Kitchen radio should be seen to be the loudest");
    await click("Back on the air");
  });
  const [atLast] = await checkMeters(4);
  assert(atLast < 5, "none should be left at the hang-up");

  await click("WinnieLine 5");
  await checkMeters(9);
  await click("OvernightLights out");
  await checkMeters(5);

  await send("Emulation.setEmulatedMedia", { features: [] });
  const colors = await run(`[".bar", ".patience .bar > div", "li .bar > div"]
    .map(it => getComputedStyle(document.querySelector(it)).backgroundColor)`);
  assert.deepEqual(colors, ["rgb(44, 67, 79)", "rgb(79, 220, 140)", "rgb(242, 180, 65)"], "the ordinary colors");
});
