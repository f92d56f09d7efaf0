#!/usr/bin/env node
// Checks that the page says so when the browser won't copy the request. A page test's browser
// always copies.
import assert from "node:assert/strict";
import { onTheSite, run, takeStep } from "./support/chromium.mjs";

// This runs in the page.
function refuseToCopy() {
  navigator.clipboard.writeText = () => Promise.reject(new DOMException("", "NotAllowedError"));
  document.execCommand = () => false;
}

// This runs in the page.
async function nextMessage() {
  while (!document.querySelector(".toast")) await new Promise(requestAnimationFrame);
  return document.querySelector(".toast").textContent.replace("×", "").trim();
}

await onTheSite(async page => {
  await run(page, refuseToCopy);
  await run(page, takeStep, ".request button");
  assert.equal(
    await run(page, nextMessage),
    "This browser wouldn't copy it. Select the request and copy it by hand.",
  );
});
