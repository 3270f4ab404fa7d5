// Serves a built site on the loopback address, and drives a headless Chromium at it.
import { spawn } from "node:child_process";
import { once } from "node:events";
import { mkdtemp, readFile, rm } from "node:fs/promises";
import { createServer } from "node:http";
import { tmpdir } from "node:os";
import { extname, join } from "node:path";

const types = { ".html": "text/html", ".js": "text/javascript", ".css": "text/css" };

function serve(folder) {
  return createServer(async (request, response) => {
    const { pathname } = new URL(request.url, "http://127.0.0.1");
    const file = join(folder, pathname === "/" ? "index.html" : pathname);
    const body = await readFile(file).catch(() => null);
    response.writeHead(body ? 200 : 404, { "content-type": types[extname(file)] ?? "text/plain" });
    response.end(body);
  }).listen(0, "127.0.0.1");
}

// Returns a function that sends a DevTools command. Each message ends in a zero byte.
function connect(browser) {
  const waiting = [];
  let unread = "";
  browser.stdio[4].setEncoding("utf8").on("data", (text) => {
    const messages = (unread + text).split("\0");
    unread = messages.pop();
    for (const reply of messages.map((message) => JSON.parse(message))) waiting[reply.id]?.(reply);
  });
  return (method, params, sessionId) =>
    new Promise((resolve, reject) => {
      const id = waiting.length;
      waiting.push(({ error, result }) => (error ? reject(new Error(error.message)) : resolve(result)));
      browser.stdio[3].write(JSON.stringify({ id, method, params, sessionId }) + "\0");
    });
}

// Calls `steps` with a function that sends commands to a blank tab, and with the site's address.
// Then it stops everything.
export async function withTab(folder, steps) {
  const profile = await mkdtemp(join(tmpdir(), "radio-"));
  const flags = ["--headless", "--no-sandbox", "--mute-audio", "--remote-debugging-pipe"];
  const browser = spawn(process.env.CHROME_PATH ?? "chromium", [...flags, `--user-data-dir=${profile}`], {
    stdio: ["ignore", "ignore", "ignore", "pipe", "pipe"],
    timeout: 240_000,
  });
  const exited = once(browser, "exit");
  const server = serve(folder);
  const drive = async (send) => {
    const { targetId } = await send("Target.createTarget", { url: "about:blank" });
    const { sessionId } = await send("Target.attachToTarget", { targetId, flatten: true });
    const url = `http://127.0.0.1:${server.address().port}/`;
    await steps((method, params) => send(method, params, sessionId), url);
  };
  try {
    await Promise.race([drive(connect(browser)), exited.then(() => Promise.reject(new Error("Chromium stopped")))]);
  } finally {
    server.close();
    browser.kill();
    await exited;
    await rm(profile, { recursive: true, force: true, maxRetries: 10 }).catch(console.warn);
  }
}
