#!/usr/bin/env node
// Aims at the very edges of the buttons in the tin. A page test presses their middles.
import assert from "node:assert/strict";
import { withSite } from "./support/chromium.mjs";
import { occupants, thimble } from "./support/player.mjs";

const laptop = { width: 1280, height: 800 };

await withSite(async (open) => {
  for (const [path, point, name] of [
    [thimble, { x: 985, y: 285 }, "large yellow square button with two holes"],
    ["/?tray=heirloom&handful=1", { x: 856, y: 432 }, "large yellow flower button with four holes"],
  ]) {
    const tab = await open(path, laptop);
    await tab.click("#compartment-0");
    await tab.clickAt(point);
    assert.deepEqual((await occupants(tab)).filter((it) => it !== "empty"), [name]);
    await tab.close();
  }
});
