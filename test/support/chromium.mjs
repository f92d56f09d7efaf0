// What the scripts in test/ share: they open the built site in Chromium, for what a page test can't
// see or do.
import { spawn } from "node:child_process";
import { once } from "node:events";
import { existsSync, mkdtempSync, readFileSync } from "node:fs";
import { rm } from "node:fs/promises";
import { createServer } from "node:http";
import { tmpdir } from "node:os";
import { delimiter, extname, join } from "node:path";

const types = { ".html": "text/html", ".js": "text/javascript", ".svg": "image/svg+xml" };

// This runs in the page.
export function takeStep(selector, text) {
  const field = document.querySelector(selector);
  if (text === undefined) return field.click();
  field.value = text;
  for (const name of ["input", "change"]) field.dispatchEvent(new Event(name, { bubbles: true }));
}

// This runs in the page.
export async function settle() {
  do await new Promise(requestAnimationFrame);
  while (!document.querySelector(".sheet") || document.getAnimations().length > 0);
}

export async function run(page, action, ...values) {
  const { result, exceptionDetails } = await page("Runtime.evaluate", {
    expression: `(${action})(...${JSON.stringify(values)})`,
    awaitPromise: true,
    returnByValue: true,
  });
  if (exceptionDetails) throw new Error(result.description);
  return result.value;
}

function serveSite() {
  return createServer((request, response) => {
    const path = new URL(request.url, "http://127.0.0.1").pathname;
    const file = join(process.env.SITE, path === "/" ? "index.html" : path);
    if (!existsSync(file)) return response.writeHead(404).end();
    response.writeHead(200, { "content-type": types[extname(file)] ?? "" }).end(readFileSync(file));
  }).listen(0, "127.0.0.1");
}

function findChromium() {
  const names = ["chrome-headless-shell", "chromium", "chromium-browser", "google-chrome"];
  const folders = process.env.PATH.split(delimiter);
  const onPath = folders.flatMap(folder => names.map(name => join(folder, name)));
  const found = process.env.CHROME_PATH ?? process.env.CHROME ?? onPath.find(existsSync);
  if (!found) throw new Error("Chromium isn't on PATH, and CHROME_PATH isn't set.");
  return found;
}

// Returns a function that sends a DevTools command to a new tab, and waits for its result.
async function openPage(chromium) {
  const waiting = new Map();
  let unread = "";
  chromium.stdio[4].setEncoding("utf8").on("data", chunk => {
    const messages = (unread + chunk).split("\0");
    unread = messages.pop();
    for (const { id, result, error } of messages.map(text => JSON.parse(text))) {
      if (error) waiting.get(id).reject(new Error(error.message));
      else waiting.get(id)?.resolve(result);
    }
  });

  const send = (method, params, sessionId) =>
    new Promise((resolve, reject) => {
      const id = waiting.size + 1;
      waiting.set(id, { resolve, reject });
      chromium.stdio[3].write(`${JSON.stringify({ id, method, params, sessionId })}\0`);
    });
  const { targetId } = await send("Target.createTarget", { url: "about:blank" });
  const { sessionId } = await send("Target.attachToTarget", { targetId, flatten: true });
  return (method, params = {}) => send(method, params, sessionId);
}

// Opens the site, passes its tab to `check`, and then stops the browser and the server.
export async function onTheSite(check) {
  const server = serveSite();
  const profile = mkdtempSync(join(tmpdir(), "feed-test-"));
  const flags = ["--headless", "--remote-debugging-pipe", `--user-data-dir=${profile}`];

  // Chromium's sandbox won't start as root, or on a machine where Stet's own tests go without it.
  if (process.getuid?.() === 0 || process.env.STET_NO_BROWSER_SANDBOX) flags.push("--no-sandbox");
  const stdio = ["ignore", "ignore", "ignore", "pipe", "pipe"];
  const chromium = spawn(findChromium(), flags, { stdio, timeout: 120_000 });
  const ended = once(chromium, "exit");

  async function visit() {
    const page = await openPage(chromium);
    await page("Page.navigate", { url: `http://127.0.0.1:${server.address().port}/` });
    await run(page, settle);
    await check(page);
  }

  try {
    await Promise.race([visit(), ended.then(() => Promise.reject(new Error("Chromium ended.")))]);
  } finally {
    chromium.kill();
    await ended;
    server.close();

    // Chromium's other processes may still be adding files, which rmSync's retries would miss.
    await rm(profile, { recursive: true, force: true, maxRetries: 10 });
  }
}
