#!/usr/bin/env node
// Checks that the first eight feeds have a color each, and that a ninth has the first one's wherever
// it's shown.
import assert from "node:assert/strict";
import { onTheSite, run, settle, takeStep } from "./support/chromium.mjs";

// The horses may eat only the ninth feed, which is the only one in stock. It's marked as limited
// so that the mark shows its color, and the limit is their whole need.
const shelter = {
  feeds: Array.from({ length: 9 }, (_, id) => ({
    id,
    name: `Feed ${id + 1}`,
    package: "bale",
    count: id === 8 ? 20 : 0,
    unit_weight: 50,
  })),
  groups: [
    {
      id: 9,
      name: "Horses",
      species: "horse",
      head: 10,
      daily_need: 20,
      may_eat: [8],
      limited: [8],
      daily_limit: 20,
    },
  ],
  counted_on: "2027-01-09",
  target: "2027-01-22",
  next_id: 10,
};

// Where the ninth feed is shown, apart from its card, and the style that has its color there.
const places = {
  tick: ["label:has([aria-label='Horses may eat Feed 9'])", "border-color"],
  "limited mark": ["label:has([aria-label='Feed 9 is limited for Horses'])", "border-color"],
  bar: [".feeds .bar > div", "background-color"],
  ribbon: [".flows path", "fill"],
  "line of the request": [".lines li", "--feed"],
  "row of the sheet": [".sheet .feed", "background-color", "::before"],
};

// This runs in the page.
async function openFile(text) {
  const files = new DataTransfer();
  files.items.add(new File([text], "feed.json"));
  const field = document.querySelector("input[type=file]");
  field.files = files.files;
  field.dispatchEvent(new Event("change", { bubbles: true }));
  while (!document.querySelector(".toast")) await new Promise(requestAnimationFrame);
}

// This runs in the page. A canvas writes each color in one way, however it was given.
function colorsOf(selector, style, pseudoElement) {
  return [...document.querySelectorAll(selector)].map(element => {
    const canvas = new OffscreenCanvas(1, 1).getContext("2d");
    canvas.fillStyle = "transparent";
    canvas.fillStyle = getComputedStyle(element, pseudoElement).getPropertyValue(style);
    return canvas.fillStyle;
  });
}

await onTheSite(async page => {
  await run(page, openFile, JSON.stringify(shelter));
  await run(page, settle);
  const seen = new Map();
  for (const [name, place] of Object.entries(places)) {
    seen.set(name, await run(page, colorsOf, ...place));
  }

  await run(page, takeStep, "[role=tab]:last-of-type");
  await run(page, settle);
  const cards = await run(page, colorsOf, ".entry .swatch", "background-color");
  assert.ok(cards.every(color => color.startsWith("#")), "a card has no color");
  assert.equal(new Set(cards.slice(0, 8)).size, 8, "two of the first eight cards are alike");
  seen.set("card", cards.slice(8));
  for (const [name, colors] of seen) {
    assert.deepEqual(colors, [cards[0]], `the ninth feed's ${name} isn't in the first one's color`);
  }
});
