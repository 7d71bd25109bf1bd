#!/usr/bin/env node
// Restarts Chromium's graphics under the built page.
import assert from "node:assert/strict";
import { solo, until, withPage } from "./support/chromium.mjs";

// The disk, its picture and a half-laid word outlast two restarts.
await withPage({ turns: [solo], hasGpu: true }, async page => {
  await page.press("h", "Enter", "t");
  const [disk, state] = [await page.diskAtRest(), await page.state()];
  for (const restart of ["one restart", "two restarts"]) {
    await page.expectSame(`after ${restart}, the disk`, await page.restartGraphics(), disk);
    await page.expectSame(`after ${restart}, its picture`, await page.savePicture(), disk);
    assert.deepEqual(await page.state(), state);
  }

  await page.press("Enter");
  assert.equal(await page.text(".verdict"), "HAT scores 7.");
});

// Whatever is on the page, it looks and plays on after a restart just as one that had none.
const sharp = { open_match: ["sharp", "HTEMABCDUGHTERFINOPLSAW"] };
const onCenter = letter => [{ path: [], letter: letter.charCodeAt(0) }];
const sessions = {
  "a match": {
    turns: [sharp, { match_play: ["you", onCenter("H"), 0] }],
    before: page => until("her reply", async () => (await page.text(".verdict")).includes("TRUDGE")),
    after: page => page.press("Home", "t"),
  },
  "a locked blanket that's been dragged": {
    turns: [solo, { play: [onCenter("V"), 0] }],
    before: page => page.drag(0.9, 0.1),
    after: page => page.press("Home"),
  },
};

for (const [name, { turns, before, after }] of Object.entries(sessions)) {
  const [disk, state] = await withPage({ turns, hasGpu: true }, async page => {
    await before(page);
    await page.diskAtRest();
    await after(page);
    return [await page.diskAtRest(), await page.state()];
  });

  await withPage({ turns, hasGpu: true }, async page => {
    await before(page);
    const earlier = await page.diskAtRest();
    await page.expectSame(`in ${name}, the disk`, await page.restartGraphics(), earlier);
    await after(page);
    await page.expectSame(`in ${name}, what's drawn later`, await page.diskAtRest(), disk);
    assert.deepEqual(await page.state(), state);
  });
}
