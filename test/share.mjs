#!/usr/bin/env node
// Presses Save audio and Copy link in a Chromium that can't do as it's asked.
import assert from "node:assert/strict";
import { network, withChromium } from "./lib/chromium.mjs";
import { openingTune, withTune } from "./lib/tunes.mjs";

// This runs in the page. A file is saved by a click on a link that has its name.
function noteSavedFiles() {
  window.savedFiles = [];
  const { click } = HTMLElement.prototype;
  HTMLAnchorElement.prototype.click = function () {
    savedFiles.push(this.download);
    click.call(this);
  };
}

async function saveAfterALostConnection(tab) {
  await tab.run(`(${noteSavedFiles})()`);
  network.isOffline = true;
  await tab.press("Save audio");
  await tab.expectWords("The recorder couldn't be loaded. Check your connection, and try again.");
  assert.deepEqual(await tab.run("savedFiles"), []);

  network.isOffline = false;
  const isDisabled = await tab.run(`button("Save audio").click(), breathe().then(() => button("Recording…").disabled)`);
  assert(isDisabled, "The button doesn't say that it's recording, or can be pressed again.");
  await tab.expectSoon("the recording ends", `button("Save audio")?.disabled === false`);
  assert.deepEqual(await tab.run("savedFiles"), ["forty-voices.wav"]);
}

// This runs in the page.
function refuseToCopy() {
  Clipboard.prototype.writeText = async () => {
    throw new DOMException("A planted refusal.", "NotAllowedError");
  };
}

async function copyInABrowserThatRefuses(tab) {
  await tab.run(`(${refuseToCopy})()`);
  await tab.press("Solemn");
  await tab.press("Copy link");
  await tab.expectWords("This browser wouldn't copy it. The address bar has the same link.");
  const address = new URL(await tab.run("location.href")).searchParams;
  assert.deepEqual([address.get("line"), address.get("mood")], [openingTune.line, "solemn"]);
}

await withChromium(async (openTab) => {
  for (const test of [saveAfterALostConnection, copyInABrowserThatRefuses]) await withTune(openTab, openingTune, test);
});
