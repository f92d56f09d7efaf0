#!/usr/bin/env node
// Checks that the printed plan is dark on white, in light mode and in dark. A page test can't see
// colors, so this opens the built site in Chromium with its print styles on, and reads the pixels.
import { spawn } from "node:child_process";
import { once } from "node:events";
import { existsSync, mkdtempSync, readFileSync, rmSync } from "node:fs";
import { createServer } from "node:http";
import { tmpdir } from "node:os";
import { delimiter, extname, join } from "node:path";

const types = { ".html": "text/html", ".js": "text/javascript", ".svg": "image/svg+xml" };

// Text is dark enough at WCAG's contrast of 4.5, and a ground may be tinted down to this luminance.
const leastContrast = 4.5;
const leastGround = 0.7;

// Each plan is made from the one before, by typing in a field or clicking. `shows` is some of what
// it then has to print.
const plans = [
  {
    name: "the example",
    steps: [],
    shows: ["This is an example", "days of feed", "178 bales of Grass hay", "666.67 lb"],
  },
  {
    name: "a plan with a blank limit",
    steps: [["[aria-label='Goat pellets is limited for Goats']"]],
    shows: ["No daily limit yet"],
  },
  {
    name: "a plan with a limit",
    steps: [["[aria-label='Daily limit of Goats']", "0.5"]],
    shows: ["Limit: 0.5 lb each a day", "lb kept", "who are at their limit"],
  },
  {
    name: "a plan with nothing to request",
    steps: [
      ["[aria-label='Goat pellets is limited for Goats']"],
      ["[aria-label='Head count of Horses']", "1"],
      ["[aria-label='Head count of Senior horses']", "1"],
    ],
    shows: ["Nothing. What's on hand"],
  },
  {
    name: "a plan with warnings",
    steps: [
      ["[aria-label='Head count of Horses']", "430"],
      ["[aria-label='Daily need of Cattle']", "0"],
      ["[aria-label='Senior horses may eat Senior feed']"],
    ],
    shows: ["Not counted yet", "Not enough for one whole day", "94% of a day", "Not covered"],
  },
  {
    name: "an old count",
    steps: [[".settings input[type=date]", "2001-01-01"]],
    shows: ["The stock was counted", "A request can cover"],
  },
  {
    name: "a count that's out of date",
    steps: [["[aria-label='Head count of Horses']", "10"]],
    shows: ["The entries have changed since the count"],
  },
];

// This runs in the page.
function takeStep(selector, text) {
  const field = document.querySelector(selector);
  if (text === undefined) return field.click();
  field.value = text;
  for (const name of ["input", "change"]) field.dispatchEvent(new Event(name, { bubbles: true }));
}

// This runs in the page.
async function settle() {
  do await new Promise(requestAnimationFrame);
  while (!document.querySelector(".sheet") || document.getAnimations().length > 0);
}

// This runs in the page. It returns the luminance of the ground and of the ink in each piece of
// text, which are those of its commonest pixel and its darkest.
async function readPixels(png) {
  const bytes = Uint8Array.from(atob(png), char => char.charCodeAt(0));
  const picture = await createImageBitmap(new Blob([bytes]));
  const canvas = new OffscreenCanvas(picture.width, picture.height).getContext("2d");
  canvas.drawImage(picture, 0, 0);

  const linear = byte => (byte <= 10 ? byte / 3295 : ((byte / 255 + 0.055) / 1.055) ** 2.4);
  function measure(text, box) {
    const area = [box.x, box.y, box.width, box.height].map(n => Math.ceil(n * devicePixelRatio));
    const { data } = canvas.getImageData(...area);
    const counts = new Map();
    for (let at = 0; at < data.length; at += 4) {
      const light =
        0.2126 * linear(data[at]) + 0.7152 * linear(data[at + 1]) + 0.0722 * linear(data[at + 2]);
      counts.set(light, (counts.get(light) ?? 0) + 1);
    }

    const [ground] = [...counts].reduce((a, b) => (b[1] > a[1] ? b : a));
    return { text, ground, ink: Math.min(...counts.keys()) };
  }

  const pieces = [];
  const walker = document.createTreeWalker(document.body, NodeFilter.SHOW_TEXT);
  while (walker.nextNode()) {
    const text = walker.currentNode.data;
    if (!/[\p{L}\d]/u.test(text) || walker.currentNode.parentElement.closest(".sr-only")) continue;
    const range = new Range();
    range.selectNode(walker.currentNode);
    const [box] = range.getClientRects();
    if (box?.width > 0) pieces.push(measure(text, box));
  }

  // A field's edge is left out, or it would pass for ink.
  for (const field of document.querySelectorAll("input, select")) {
    const { x, y, width, height } = field.getBoundingClientRect();
    const text = field.selectedOptions?.[0].text ?? field.value;
    if (width > 0) pieces.push(measure(text, new DOMRect(x + 6, y + 6, width / 2, height - 12)));
  }

  const paper = measure("", new DOMRect(0, 0, innerWidth, 4)).ground;
  return { pieces, paper };
}

async function problemsIn(page, plan, mode) {
  await page("Emulation.setEmulatedMedia", {
    media: "print",
    features: [{ name: "prefers-color-scheme", value: mode }],
  });
  await run(page, settle);
  const { data } = await page("Page.captureScreenshot");
  const { pieces, paper } = await run(page, readPixels, data);
  const isReadable = ({ ground, ink }) =>
    ground >= leastGround && (ground + 0.05) / (ink + 0.05) >= leastContrast;
  const isPrinted = words => pieces.some(({ text }) => text.includes(words));
  return [
    ...(paper < 0.999 ? ["the paper isn't white"] : []),
    ...plan.shows.filter(words => !isPrinted(words)).map(words => `"${words}" isn't printed`),
    ...pieces.filter(it => !isReadable(it)).map(it => `"${it.text}" isn't dark on a light ground`),
  ];
}

async function run(page, action, ...values) {
  const { result, exceptionDetails } = await page("Runtime.evaluate", {
    expression: `(${action})(...${JSON.stringify(values)})`,
    awaitPromise: true,
    returnByValue: true,
  });
  if (exceptionDetails) throw new Error(result.description);
  return result.value;
}

function serveSite() {
  return createServer((request, response) => {
    const path = new URL(request.url, "http://127.0.0.1").pathname;
    const file = join(process.env.SITE, path === "/" ? "index.html" : path);
    if (!existsSync(file)) return response.writeHead(404).end();
    response.writeHead(200, { "content-type": types[extname(file)] ?? "" }).end(readFileSync(file));
  }).listen(0, "127.0.0.1");
}

function findChromium() {
  const names = ["chrome-headless-shell", "chromium", "chromium-browser", "google-chrome"];
  const folders = process.env.PATH.split(delimiter);
  const onPath = folders.flatMap(folder => names.map(name => join(folder, name)));
  const found = process.env.CHROME_PATH ?? process.env.CHROME ?? onPath.find(existsSync);
  if (!found) throw new Error("Chromium isn't on PATH, and CHROME_PATH isn't set.");
  return found;
}

// Returns a function that sends a DevTools command to a new tab, and waits for its result.
async function openPage(chromium) {
  const waiting = new Map();
  let unread = "";
  chromium.stdio[4].setEncoding("utf8").on("data", chunk => {
    const messages = (unread + chunk).split("\0");
    unread = messages.pop();
    for (const { id, result, error } of messages.map(text => JSON.parse(text))) {
      if (error) waiting.get(id).reject(new Error(error.message));
      else waiting.get(id)?.resolve(result);
    }
  });

  const send = (method, params, sessionId) =>
    new Promise((resolve, reject) => {
      const id = waiting.size + 1;
      waiting.set(id, { resolve, reject });
      chromium.stdio[3].write(`${JSON.stringify({ id, method, params, sessionId })}\0`);
    });
  const { targetId } = await send("Target.createTarget", { url: "about:blank" });
  const { sessionId } = await send("Target.attachToTarget", { targetId, flatten: true });
  return (method, params = {}) => send(method, params, sessionId);
}

const server = serveSite();
const profile = mkdtempSync(join(tmpdir(), "print-colors-"));
const flags = ["--headless", "--remote-debugging-pipe", `--user-data-dir=${profile}`];

// Chromium's sandbox won't start as root, or on a machine where Stet's own tests go without it.
if (process.getuid?.() === 0 || process.env.STET_NO_BROWSER_SANDBOX) flags.push("--no-sandbox");
const stdio = ["ignore", "ignore", "ignore", "pipe", "pipe"];
const chromium = spawn(findChromium(), flags, { stdio, timeout: 120_000 });
const ended = once(chromium, "exit");

async function check() {
  const page = await openPage(chromium);

  // It's as wide as paper, and tall enough for the whole plan.
  const size = { width: 700, height: 3000, deviceScaleFactor: 2, mobile: false };
  await page("Emulation.setDeviceMetricsOverride", size);
  await page("Page.navigate", { url: `http://127.0.0.1:${server.address().port}/` });
  await run(page, settle);
  for (const plan of plans) {
    for (const step of plan.steps) await run(page, takeStep, ...step);
    for (const mode of ["light", "dark"]) {
      const problems = await problemsIn(page, plan, mode);
      if (problems.length === 0) continue;
      console.error(`For ${plan.name} in ${mode} mode, ${problems.length} problems, such as:`);
      for (const problem of problems.slice(0, 5)) console.error(`  ${problem}`);
      process.exitCode = 1;
    }
  }
}

try {
  await Promise.race([check(), ended.then(() => Promise.reject(new Error("Chromium ended.")))]);
} finally {
  chromium.kill();
  await ended;
  server.close();
  rmSync(profile, { recursive: true, force: true, maxRetries: 10 });
}
