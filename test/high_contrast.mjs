#!/usr/bin/env node
// A high contrast theme replaces the page's colors. A page test can't turn one on, so this does on
// the built page, and reads the bars from its pixels.
import assert from "node:assert/strict";
import { withPage } from "./support/page.mjs";

// This runs in the page. It gives how much of a bar's length stands out from the page behind it,
// and how much of its middle row does, in percent.
async function readBar(png, label) {
  const picture = await createImageBitmap(new Blob([Uint8Array.from(atob(png), (it) => it.charCodeAt(0))]));
  const pen = new OffscreenCanvas(picture.width, picture.height).getContext("2d", { willReadFrequently: true });
  pen.drawImage(picture, 0, 0);
  const luminance = (x, y) => {
    const [red, green, blue] = [...pen.getImageData(x, y, 1, 1).data].map((it) => (it / 255) ** 2.2);
    return 0.2126 * red + 0.7152 * green + 0.0722 * blue + 0.05;
  };
  const box = document.querySelector(`[aria-label="${label}"]`).getBoundingClientRect();
  const span = (from, to) => Array.from({ length: Math.round(to - from) }, (_, index) => Math.round(from) + index);
  const [columns, rows] = [span(box.left, box.right), span(box.top, box.bottom)];
  const behind = luminance(columns.at(-1) + 3, rows[0]);
  const standsOut = (x, y) => Math.max(luminance(x, y) / behind, behind / luminance(x, y)) >= 3;
  const percent = (isSeen) => (100 * columns.filter(isSeen).length) / columns.length;
  return {
    length: percent((x) => rows.some((y) => standsOut(x, y))),
    filled: percent((x) => standsOut(x, rows[rows.length >> 1])),
  };
}

await withPage(async ({ send }) => {
  await send("Emulation.setDeviceMetricsOverride", { width: 1200, height: 800, deviceScaleFactor: 1, mobile: false });
  for (const theme of ["dark", "light"]) {
    await send("Emulation.setEmulatedMedia", {
      features: [{ name: "forced-colors", value: "active" }, { name: "prefers-color-scheme", value: theme }],
    });
    const { data } = await send("Page.captureScreenshot");
    const expression = `(${readBar})("${data}", "Host's patience")`;
    const seen = (await send("Runtime.evaluate", { expression, awaitPromise: true, returnByValue: true })).result.value;
    assert(seen.filled > 95, `the host's patience should be seen to be full, in the ${theme} theme`);
  }
});
