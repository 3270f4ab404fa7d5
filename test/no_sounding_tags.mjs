#!/usr/bin/env node
// These tags can play a sound with no code, and so would get round both the volume limit and the
// compiler's check in package.stet.
import assert from "node:assert/strict";
import { readFileSync, readdirSync } from "node:fs";

const soundingTag = /<(audio|video|iframe|embed|object)\b/i;

const folder = new URL("../site/src/", import.meta.url);
const sources = readdirSync(folder, { recursive: true }).filter((name) => name.endsWith(".stet"));
assert(sources.includes("app.stet"), "the page's source should be found");

for (const name of [...sources, "../index.html"]) {
  const tag = readFileSync(new URL(name, folder), "utf8").match(soundingTag)?.[1];
  assert(!tag, `${name} has <${tag}>, but all sound should go through speaker.stet`);
}
