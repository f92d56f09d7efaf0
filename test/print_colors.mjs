#!/usr/bin/env node
// Checks that the printed plan is dark on white, in light mode and in dark. A page test can't see
// colors, so this opens the built site in Chromium with its print styles on, and reads the pixels.
import { onTheSite, run, settle, takeStep } from "./support/chromium.mjs";

// Text is dark enough at WCAG's contrast of 4.5, and a ground may be tinted down to this luminance.
const leastContrast = 4.5;
const leastGround = 0.7;

// Each plan is made from the one before, by typing in a field or clicking. `shows` is some of what
// it then has to print.
const plans = [
  {
    name: "the example",
    steps: [],
    shows: ["This is an example", "days of feed", "178 bales of Grass hay", "666.67 lb"],
  },
  {
    name: "a plan with a blank limit",
    steps: [["[aria-label='Goat pellets is limited for Goats']"]],
    shows: ["No daily limit yet"],
  },
  {
    name: "a plan with a limit",
    steps: [["[aria-label='Daily limit of Goats']", "0.5"]],
    shows: ["Limit: 0.5 lb each a day", "lb kept", "who are at their limit"],
  },
  {
    name: "a plan with nothing to request",
    steps: [
      ["[aria-label='Goat pellets is limited for Goats']"],
      ["[aria-label='Head count of Horses']", "1"],
      ["[aria-label='Head count of Senior horses']", "1"],
    ],
    shows: ["Nothing. What's on hand"],
  },
  {
    name: "a plan with warnings",
    steps: [
      ["[aria-label='Head count of Horses']", "430"],
      ["[aria-label='Daily need of Cattle']", "0"],
      ["[aria-label='Senior horses may eat Senior feed']"],
    ],
    shows: ["Not counted yet", "Not enough for one whole day", "94% of a day", "Not covered"],
  },
  {
    name: "an old count",
    steps: [[".settings input[type=date]", "2001-01-01"]],
    shows: ["The stock was counted", "A request can cover"],
  },
  {
    name: "a count that's out of date",
    steps: [["[aria-label='Head count of Horses']", "10"]],
    shows: ["The entries have changed since the count"],
  },
];

// This runs in the page. It returns the luminance of the ground and of the ink in each piece of
// text, which are those of its commonest pixel and its darkest.
async function readPixels(png) {
  const bytes = Uint8Array.from(atob(png), char => char.charCodeAt(0));
  const picture = await createImageBitmap(new Blob([bytes]));
  const canvas = new OffscreenCanvas(picture.width, picture.height).getContext("2d");
  canvas.drawImage(picture, 0, 0);

  const linear = byte => (byte <= 10 ? byte / 3295 : ((byte / 255 + 0.055) / 1.055) ** 2.4);
  function measure(text, box) {
    const area = [box.x, box.y, box.width, box.height].map(n => Math.ceil(n * devicePixelRatio));
    const { data } = canvas.getImageData(...area);
    const counts = new Map();
    for (let at = 0; at < data.length; at += 4) {
      const light =
        0.2126 * linear(data[at]) + 0.7152 * linear(data[at + 1]) + 0.0722 * linear(data[at + 2]);
      counts.set(light, (counts.get(light) ?? 0) + 1);
    }

    const [ground] = [...counts].reduce((a, b) => (b[1] > a[1] ? b : a));
    return { text, ground, ink: Math.min(...counts.keys()) };
  }

  const pieces = [];
  const walker = document.createTreeWalker(document.body, NodeFilter.SHOW_TEXT);
  while (walker.nextNode()) {
    const text = walker.currentNode.data;
    if (!/[\p{L}\d]/u.test(text) || walker.currentNode.parentElement.closest(".sr-only")) continue;
    const range = new Range();
    range.selectNode(walker.currentNode);
    const [box] = range.getClientRects();
    if (box?.width > 0) pieces.push(measure(text, box));
  }

  // A field's edge is left out, or it would pass for ink.
  for (const field of document.querySelectorAll("input, select")) {
    const { x, y, width, height } = field.getBoundingClientRect();
    const text = field.selectedOptions?.[0].text ?? field.value;
    if (width > 0) pieces.push(measure(text, new DOMRect(x + 6, y + 6, width / 2, height - 12)));
  }

  const paper = measure("", new DOMRect(0, 0, innerWidth, 4)).ground;
  return { pieces, paper };
}

async function problemsIn(page, plan, mode) {
  await page("Emulation.setEmulatedMedia", {
    media: "print",
    features: [{ name: "prefers-color-scheme", value: mode }],
  });
  await run(page, settle);
  const { data } = await page("Page.captureScreenshot");
  const { pieces, paper } = await run(page, readPixels, data);
  const isReadable = ({ ground, ink }) =>
    ground >= leastGround && (ground + 0.05) / (ink + 0.05) >= leastContrast;
  const isPrinted = words => pieces.some(({ text }) => text.includes(words));
  return [
    ...(paper < 0.999 ? ["the paper isn't white"] : []),
    ...plan.shows.filter(words => !isPrinted(words)).map(words => `"${words}" isn't printed`),
    ...pieces.filter(it => !isReadable(it)).map(it => `"${it.text}" isn't dark on a light ground`),
  ];
}

await onTheSite(async page => {
  // It's as wide as paper, and tall enough for the whole plan.
  const size = { width: 700, height: 3000, deviceScaleFactor: 2, mobile: false };
  await page("Emulation.setDeviceMetricsOverride", size);
  for (const plan of plans) {
    for (const step of plan.steps) await run(page, takeStep, ...step);
    for (const mode of ["light", "dark"]) {
      const problems = await problemsIn(page, plan, mode);
      if (problems.length === 0) continue;
      console.error(`For ${plan.name} in ${mode} mode, ${problems.length} problems, such as:`);
      for (const problem of problems.slice(0, 5)) console.error(`  ${problem}`);
      process.exitCode = 1;
    }
  }
});
