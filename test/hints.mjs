#!/usr/bin/env node
// Taps Hint again without looking, as a player does. A page test can't, since it finds its target
// afresh for each step.
import assert from "node:assert/strict";
import { setTimeout as sleep } from "node:timers/promises";
import { withSite } from "./support/chromium.mjs";
import { blueFlower, blueSquare, occupants, put, redSquare, texts, thimble } from "./support/player.mjs";

const hint = ".actions .primary";

// This runs in the page. It scrolls only if it has to, and lists the controls that get pressed.
function aimAt(selector) {
  window.pressed = [];
  addEventListener("click", ({ target }) => pressed.push(target.closest("button, a")?.className), true);
  const middle = () => {
    const { x, y, width, height } = document.querySelector(selector).getBoundingClientRect();
    return { x: x + width / 2, y: y + height / 2 };
  };
  if (middle().y >= innerHeight) document.querySelector(selector).closest("button").scrollIntoView(false);
  return middle();
}

// Gives what the guide said after each tap, and what's in the tray at the end.
async function tapThreeTimes(open, [width, height], target, isTrying) {
  const tab = await open(thimble, { width, height, isPhone: true });
  await put(tab, blueSquare, 0);
  await put(tab, blueFlower, 1);
  if (isTrying) await tab.click(".idea button");

  const spot = await tab.run(aimAt, target);
  const said = [];
  for (let taps = 0; taps < 3; taps++) {
    await tab.tapAt(spot);
    await sleep(700);
    said.push(...(await texts(tab, ".hint")));
  }

  const where = `${target} at ${width} by ${height}`;
  const tray = await occupants(tab);
  assert.deepEqual((await tab.run(() => pressed)).filter((it) => it && !it.includes("primary")), [], where);
  assert.deepEqual(tray.slice(0, 2), [blueSquare, blueFlower], where);
  assert.equal((await texts(tab, ".ribbon")).length, Number(isTrying), where);
  await tab.close();
  return { said, tray };
}

await withSite(async (open) => {
  const { said, tray } = await tapThreeTimes(open, [360, 800], hint, false);
  assert.match(said[0], /C1/);
  assert.match(said[1], /So C1 takes the large red square/);
  assert.equal(tray[2], redSquare);

  for (const screen of [[320, 568], [344, 882], [375, 667], [844, 390]]) {
    const tries = [hint, `${hint} svg`].flatMap((target) => [false, true].map((isTrying) => [target, isTrying]));
    await Promise.all(tries.map((it) => tapThreeTimes(open, screen, ...it)));
  }
});
