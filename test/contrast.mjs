#!/usr/bin/env node
// Looks at the built page in forced colors, as Windows' contrast themes show it. To see how plainly
// something is told, it takes away the class that tells it, and counts the pixels that change.
import assert from "node:assert/strict";
import { withSite } from "./support/chromium.mjs";
import { blueFlower, blueSquare, chip, greenFlower, hint, put, thimble } from "./support/player.mjs";

const laptop = { width: 1280, height: 900 };
const themes = ["dark", "light"].map((scheme) => ({ ...laptop, scheme, isHighContrast: true }));

// This runs in the page, and counts the pixels in which two pictures plainly differ.
async function countChanges(...pngs) {
  const [before, after] = await Promise.all(pngs.map(async (png) => {
    const bitmap = await createImageBitmap(new Blob([Uint8Array.from(atob(png), (it) => it.charCodeAt(0))]));
    const pen = new OffscreenCanvas(bitmap.width, bitmap.height).getContext("2d");
    pen.drawImage(bitmap, 0, 0);
    return pen.getImageData(0, 0, bitmap.width, bitmap.height).data;
  }));

  let changes = 0;
  for (let at = 0; at < before.length; at += 4) {
    if ([0, 1, 2].some((it) => Math.abs(before[at + it] - after[at + it]) > 24)) changes++;
  }
  return changes;
}

async function plainness(tab, selector, name) {
  const clip = await tab.run((it) => {
    window.subject = document.querySelector(it);
    const { x, y, width, height } = subject.getBoundingClientRect();
    return { x: x - 10, y: y - 10, width: width + 20, height: height + 20, scale: 0.5 };
  }, selector);

  const before = await tab.screenshot(clip);
  await tab.run((it) => subject.classList.remove(it), name);
  const after = await tab.screenshot(clip);
  await tab.run((it) => subject.classList.add(it), name);
  return tab.run(countChanges, before, after);
}

// B2 is noted as not red and not having four holes, and C2 the opposite. One number is met, and one
// is broken.
async function openWithNotes(open, device) {
  const tab = await open(thimble, device);
  const [red, four] = [chip("red"), chip("four holes")];
  for (const target of ["#compartment-4", red, red, four, four, "#compartment-5", red, four]) await tab.click(target);
  for (const [at, button] of [blueSquare, blueFlower, greenFlower].entries()) await put(tab, button, at);
  return tab;
}

async function checkNotesPinsAndNumbers(tab) {
  for (const feature of ["color", "holes"]) {
    const note = `#compartment-4 .corner-${feature} .note`;
    assert((await plainness(tab, note, "struck")) > 40, `${note} should be struck through`);
  }
  assert.equal(await tab.run(() => document.querySelector("#compartment-5 .struck")), null);
  assert((await plainness(tab, "#compartment-3 .anchor", "anchor")) > 400, "a pin should have its tag");
  for (const name of ["count-met", "count-broken"]) assert((await plainness(tab, `.${name}`, name)) > 400, name);
}

// Between them, these bring up all that the tray, the tin and the pad can tell.
const scenes = [
  [],
  [".piece"],
  ["#compartment-3"],
  ["#compartment-4", chip("square")],
  [".idea button", chip("yellow"), ".crosser", ".piece"],
  [".crosser", ".piece"],
  ["[aria-label='Start over']", hint],
  [hint, hint, hint, hint],
];

// This runs in the page. An element's first class says what it is, and the others tell its state.
function statesShowing() {
  return [...document.querySelectorAll(":is(.tray, .tin, .notepad) *, .tray, .tin")].flatMap((element) => {
    const [kind, ...states] = element.classList;
    return states.filter((it) => it !== "plain").map((state) => `.${kind}.${state}`);
  });
}

async function measureStates(tab) {
  const found = new Map();
  for (const scene of scenes) {
    for (const target of scene) await tab.click(target);
    for (const selector of await tab.run(statesShowing)) {
      if (!found.has(selector)) found.set(selector, await plainness(tab, selector, selector.split(".")[2]));
    }
  }
  return found;
}

await withSite(async (open) => {
  const tabs = await Promise.all([laptop, ...themes].map((device) => openWithNotes(open, device)));
  const [ordinary, ...forced] = await Promise.all(tabs.map(measureStates));
  for (const told of [".note.struck", ".note.tacked", ".compartment.welcoming", ".count.hinted", ".piece.dimmed"]) {
    assert(ordinary.get(told) > 0, `no scene shows ${told}`);
  }
  for (const [index, found] of forced.entries()) {
    const faint = [...ordinary].filter(([selector, pixels]) => !(found.get(selector) >= pixels * 0.75));
    assert.deepEqual(faint.map(([selector]) => selector), [], `fainter in the ${themes[index].scheme} theme`);
  }

  for (const theme of themes) await checkNotesPinsAndNumbers(await openWithNotes(open, theme));
});
