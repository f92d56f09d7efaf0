#!/usr/bin/env node
// Checks that the printed plan is dark on white, in light mode and in dark. A page test can't see
// colors, so this opens the built site in Chromium with its print styles on, and reads the pixels.
import { spawn } from "node:child_process";
import { once } from "node:events";
import { existsSync, mkdtempSync, readFileSync, rmSync } from "node:fs";
import { createServer } from "node:http";
import { tmpdir } from "node:os";
import { delimiter, extname, join } from "node:path";

const types = { ".html": "text/html", ".js": "text/javascript", ".svg": "image/svg+xml" };

// Text is dark enough at WCAG's contrast of 4.5, and a ground may be tinted down to this luminance.
const leastContrast = 4.5;
const leastGround = 0.7;

// This runs in the page. It returns the luminance of the ground and of the ink in each piece of
// text, which are those of its commonest pixel and its darkest.
async function readPixels(png, selector) {
  const bytes = Uint8Array.from(atob(png), char => char.charCodeAt(0));
  const picture = await createImageBitmap(new Blob([bytes]));
  const canvas = new OffscreenCanvas(picture.width, picture.height).getContext("2d");
  canvas.drawImage(picture, 0, 0);

  const linear = byte => (byte <= 10 ? byte / 3295 : ((byte / 255 + 0.055) / 1.055) ** 2.4);
  function measure(text, box) {
    const area = [box.x, box.y, box.width, box.height].map(n => Math.ceil(n * devicePixelRatio));
    const { data } = canvas.getImageData(...area);
    const counts = new Map();
    for (let at = 0; at < data.length; at += 4) {
      const light =
        0.2126 * linear(data[at]) + 0.7152 * linear(data[at + 1]) + 0.0722 * linear(data[at + 2]);
      counts.set(light, (counts.get(light) ?? 0) + 1);
    }

    const [ground] = [...counts].reduce((a, b) => (b[1] > a[1] ? b : a));
    return { text, ground, ink: Math.min(...counts.keys()) };
  }

  const pieces = [];
  const walker = document.createTreeWalker(document.querySelector(selector), NodeFilter.SHOW_TEXT);
  while (walker.nextNode()) {
    const text = walker.currentNode.data;
    if (!/[\p{L}\d]/u.test(text) || walker.currentNode.parentElement.closest(".sr-only")) continue;
    const range = new Range();
    range.selectNode(walker.currentNode);
    const [box] = range.getClientRects();
    if (box?.width > 0) pieces.push(measure(text, box));
  }

  return pieces;
}

async function problemsIn(page, mode) {
  await page("Emulation.setEmulatedMedia", {
    media: "print",
    features: [{ name: "prefers-color-scheme", value: mode }],
  });
  await page("Page.navigate", { url: `http://127.0.0.1:${server.address().port}/` });
  await run(page, async () => {
    while (!document.querySelector(".sheet td")) await new Promise(requestAnimationFrame);
  });

  const { data } = await page("Page.captureScreenshot");
  const pieces = await run(page, readPixels, data, ".sheet");
  const problems = pieces
    .filter(({ ground, ink }) => ground < leastGround || ground + 0.05 < leastContrast * (ink + 0.05))
    .map(({ text }) => `"${text}" isn't dark on a light ground`);
  if (!pieces.some(({ text }) => text === "666.67 lb")) problems.push("the sheet isn't printed");
  return problems;
}

async function run(page, action, ...values) {
  const { result, exceptionDetails } = await page("Runtime.evaluate", {
    expression: `(${action})(...${JSON.stringify(values)})`,
    awaitPromise: true,
    returnByValue: true,
  });
  if (exceptionDetails) throw new Error(result.description);
  return result.value;
}

function serveSite() {
  return createServer((request, response) => {
    const path = new URL(request.url, "http://127.0.0.1").pathname;
    const file = join(process.env.SITE, path === "/" ? "index.html" : path);
    if (!existsSync(file)) return response.writeHead(404).end();
    response.writeHead(200, { "content-type": types[extname(file)] ?? "" }).end(readFileSync(file));
  }).listen(0, "127.0.0.1");
}

function findChromium() {
  const names = ["chrome-headless-shell", "chromium", "chromium-browser", "google-chrome"];
  const onPath = process.env.PATH.split(delimiter).flatMap(dir => names.map(name => join(dir, name)));
  const found = process.env.CHROME_PATH ?? process.env.CHROME ?? onPath.find(existsSync);
  if (!found) throw new Error("Chromium isn't on PATH, and CHROME_PATH isn't set.");
  return found;
}

// Returns a function that sends a DevTools command to a new tab, and waits for its result.
async function openPage(chromium) {
  const waiting = new Map();
  let unread = "";
  chromium.stdio[4].setEncoding("utf8").on("data", chunk => {
    const messages = (unread + chunk).split("\0");
    unread = messages.pop();
    for (const { id, result, error } of messages.map(text => JSON.parse(text))) {
      if (error) waiting.get(id).reject(new Error(error.message));
      else waiting.get(id)?.resolve(result);
    }
  });

  const send = (method, params, sessionId) =>
    new Promise((resolve, reject) => {
      const id = waiting.size + 1;
      waiting.set(id, { resolve, reject });
      chromium.stdio[3].write(`${JSON.stringify({ id, method, params, sessionId })}\0`);
    });
  const { targetId } = await send("Target.createTarget", { url: "about:blank" });
  const { sessionId } = await send("Target.attachToTarget", { targetId, flatten: true });
  return (method, params = {}) => send(method, params, sessionId);
}

const server = serveSite();
const profile = mkdtempSync(join(tmpdir(), "print-colors-"));
const flags = ["--headless", "--remote-debugging-pipe", `--user-data-dir=${profile}`];

// Chromium's sandbox won't start as root, or on a machine where Stet's own tests go without it.
if (process.getuid?.() === 0 || process.env.STET_NO_BROWSER_SANDBOX) flags.push("--no-sandbox");
const stdio = ["ignore", "ignore", "ignore", "pipe", "pipe"];
const chromium = spawn(findChromium(), flags, { stdio, timeout: 120_000 });
const ended = once(chromium, "exit");

async function check() {
  const page = await openPage(chromium);

  // It's as wide as paper, and tall enough for the whole plan.
  const size = { width: 700, height: 3000, deviceScaleFactor: 2, mobile: false };
  await page("Emulation.setDeviceMetricsOverride", size);
  for (const mode of ["light", "dark"]) {
    for (const problem of await problemsIn(page, mode)) {
      console.error(`In ${mode} mode, ${problem}.`);
      process.exitCode = 1;
    }
  }
}

try {
  await Promise.race([check(), ended.then(() => Promise.reject(new Error("Chromium ended early.")))]);
} finally {
  chromium.kill();
  await ended;
  server.close();
  rmSync(profile, { recursive: true, force: true, maxRetries: 10 });
}
