#!/usr/bin/env node
// Taps Hint again without looking, as a player does. A page test can't, since it finds its target
// afresh for each step.
import assert from "node:assert/strict";
import { setTimeout as sleep } from "node:timers/promises";
import { withSite } from "./support/chromium.mjs";
import { address, blueFlower, blueSquare, hint, occupants, picker, put, redSquare, texts, thimble } from "./support/player.mjs";

// This runs in the page. It scrolls only if it has to, and lists the controls that get pressed.
function aimAt(selector) {
  window.pressed = [];
  addEventListener("click", ({ target }) => pressed.push(target.closest("button, a")?.className), true);
  const middle = () => {
    const { x, y, width, height } = document.querySelector(selector).getBoundingClientRect();
    return { x: x + width / 2, y: y + height / 2 };
  };
  if (middle().y >= innerHeight) document.querySelector(selector).closest("button").scrollIntoView(false);
  return middle();
}

// Gives what the guide said after each tap, and what's in the tray at the end.
async function tapThreeTimes(open, [width, height], target, isTrying) {
  const tab = await open(thimble, { width, height, isPhone: true });
  await put(tab, blueSquare, 0);
  await put(tab, blueFlower, 1);
  if (isTrying) await tab.click(".idea button");

  const spot = await tab.run(aimAt, target);
  const said = [];
  for (let taps = 0; taps < 3; taps++) {
    await tab.tapAt(spot);
    await sleep(700);
    said.push(...(await texts(tab, ".hint")));
  }

  const where = `${target} at ${width} by ${height}`;
  const tray = await occupants(tab);
  assert.deepEqual((await tab.run(() => pressed)).filter((it) => it && !it.includes("primary")), [], where);
  assert.deepEqual(tray.slice(0, 2), [blueSquare, blueFlower], where);
  assert.equal((await texts(tab, ".ribbon")).length, Number(isTrying), where);
  await tab.close();
  return { said, tray };
}

// This runs in the page. It scrolls Hint's top to `rise` pixels above the foot of the screen, or as
// near as it can, and takes one hint. After each press, it names any other control that's now where
// Hint has been. Once the hint has been followed, that goes for where Hint was at first.
async function faultsOfOneHint(hint, rise) {
  const button = document.querySelector(hint);
  const settle = () => new Promise((resolve) => requestAnimationFrame(() => setTimeout(resolve)));
  scrollBy({ top: button.getBoundingClientRect().top - innerHeight + rise, behavior: "instant" });
  await settle();

  const places = [];
  const found = new Set();
  for (let presses = 1; presses <= 3; presses++) {
    places.push(button.getBoundingClientRect());
    button.click();
    await settle();
    const guide = document.querySelector(".guide");
    if (guide.scrollWidth > guide.parentElement.clientWidth) found.add(`the guide is too wide after press ${presses}`);
    for (const { left, top, right, bottom } of presses < 3 ? places : places.slice(0, 1)) {
      for (let x = left + 1; x < right; x += 6) {
        for (let y = top + 1; y < bottom; y += 3) {
          const control = document.elementFromPoint(x, y)?.closest("button, a");
          if (control && control !== button) found.add(`${control.ariaLabel ?? control.innerText} after press ${presses}`);
        }
      }
    }
  }
  return [...found];
}

// These change what the guide says, and which buttons it has. Some may not be on offer.
const preparations = [
  [],
  [".compartment:not(.filled)"],
  [".compartment.filled"],
  [".piece"],
  [".compartment:not(.filled)", ".crosser"],
  [".compartment:not(.filled)", ".piece.dimmed"],
  [".compartment:not(.filled)", ".piece.dimmed", ".compartment.filled"],
  [".idea button"],
  [".idea button", ".compartment:not(.filled)", ".piece:not(.dimmed)"],
];

const widths = [320, 328, 344, 360, 368, 375, 390, 412, 568, 667, 768, 839, 840, 844, 852, 896, 932, 1280];

async function takeHintsOnAnyScreen(open, level, isPhone, pick) {
  const tab = await open(address(level, 1), { width: 320, height: 568, isPhone });
  await tab.waitFor(hint);
  const faults = [];
  for (let round = 0; round < 30; round++) {
    const [width, height, rise] = [pick(widths), pick([320, 390, 568, 800, 1024]), pick([5, 25, 44, 60, 100, 250])];
    await tab.resize(width, height);
    for (const target of pick(preparations)) await tab.run((it) => document.querySelector(it)?.click(), target);
    if ((await texts(tab, ".lid")).length > 0) await tab.click("[aria-label='Start over']");
    for (const it of await tab.run(faultsOfOneHint, hint, rise)) faults.push(`${level} at ${width} by ${height}: ${it}`);
  }
  await tab.close();
  return faults;
}

await withSite(async (open) => {
  const games = [["thimble", true], ["pincushion", false], ["workbasket", true], ["heirloom", true]];
  const faults = await Promise.all(games.map((it, index) => takeHintsOnAnyScreen(open, ...it, picker(index + 1))));
  assert.deepEqual(faults.flat(), []);

  const { said, tray } = await tapThreeTimes(open, [360, 800], hint, false);
  assert.match(said[0], /C1/);
  assert.match(said[1], /So C1 takes the large red square/);
  assert.equal(tray[2], redSquare);

  for (const screen of [[320, 568], [344, 882], [375, 667], [844, 390]]) {
    const tries = [hint, `${hint} svg`].flatMap((target) => [false, true].map((isTrying) => [target, isTrying]));
    await Promise.all(tries.map((it) => tapThreeTimes(open, screen, ...it)));
  }
});
