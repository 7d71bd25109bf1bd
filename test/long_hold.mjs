#!/usr/bin/env node
// Far out, a step takes longer than a key's repeat, so the browser hands the page repeats that are
// old. A page test can't do that, since its clock stands still while the page works.
import assert from "node:assert/strict";
import { solo, withPage } from "./support/chromium.mjs";

await withPage({ turns: [solo] }, async page => {
  // Returns the cursor's round after some presses of Right, each of which is this old.
  const press = (times, repeat, ageInMs) => page.run((times, repeat, ageInMs) => {
    for (let pressed = 0; pressed < times; pressed++) {
      const event = new KeyboardEvent("keydown", { key: "ArrowRight", repeat, bubbles: true });
      Object.defineProperty(event, "timeStamp", { get: () => performance.now() - ageInMs });
      board.dispatchEvent(event);
    }
    return new Promise(requestAnimationFrame).then(() => Number(board.ariaLabel.match(/\d+/)[0]));
  }, times, repeat, ageInMs);

  assert.equal(await press(200, true, 5000), 200, "nearer in, every repeat counts");
  assert.equal(await press(100, true, 0), 300, "far out, a repeat that's on time counts");
  assert.equal(await press(30, true, 700), 300, "the cursor stops soon after the key is let go");
  assert.equal(await press(3, false, 5000), 303, "a press of its own always counts");
});
