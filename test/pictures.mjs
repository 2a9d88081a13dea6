#!/usr/bin/env node
// Reads the built page's pixels, to see that whatever is called red is drawn red, and so on. A page
// test can't do this, since it reads colors only from a canvas.
import assert from "node:assert/strict";
import { withSite } from "./support/chromium.mjs";
import { address, blueFlower, blueSquare, chip, piece, put, redFlower, thimble } from "./support/player.mjs";

// The hues that anyone would call by these names, in degrees. There are wide gaps between them.
const hues = { red: [-15, 20], yellow: [38, 65], green: [90, 165], blue: [200, 250] };
const colors = Object.keys(hues);

// This runs in the page. For each match it gives the words that go with it, and the share of the
// pixels in a disc at its center that have each color. `radius` is a fraction of its width.
async function measure(png, selector, radius, hues) {
  const bitmap = await createImageBitmap(new Blob([Uint8Array.from(atob(png), (it) => it.charCodeAt(0))]));
  const pen = new OffscreenCanvas(bitmap.width, bitmap.height).getContext("2d");
  pen.drawImage(bitmap, 0, 0);
  const pixels = pen.getImageData(0, 0, bitmap.width, bitmap.height).data;

  function nameOf(red, green, blue) {
    const most = Math.max(red, green, blue);
    const chroma = most - Math.min(red, green, blue);
    if (most < 100 || chroma < most * 0.25) return "dull";
    const hue = (Math.atan2(Math.sqrt(3) * (green - blue), 2 * red - green - blue) * 180) / Math.PI;
    const isIn = ([from, to]) => [hue, hue + 360].some((it) => from <= it && it <= to);
    return Object.keys(hues).find((name) => isIn(hues[name])) ?? "another";
  }

  return [...document.querySelectorAll(selector)].map((element) => {
    const box = element.getBoundingClientRect();
    const [left, top, width, height] = [box.x, box.y, box.width, box.height].map((it) => it * devicePixelRatio);
    const names = [];
    for (let y = Math.round(top); y < top + height; y++) {
      for (let x = Math.round(left); x < left + width; x++) {
        if (Math.hypot(x - left - width / 2, y - top - height / 2) > radius * width) continue;
        const at = (y * bitmap.width + x) * 4;
        names.push(nameOf(...pixels.subarray(at, at + 3)));
      }
    }

    const shares = {};
    for (const name of names) shares[name] = (shares[name] ?? 0) + 1 / names.length;
    const holder = element.closest("[data-tip], .chip, [aria-label]");
    return { words: holder.dataset.tip ?? holder.ariaLabel ?? holder.textContent, shares };
  });
}

const look = async (tab, selector, radius) => tab.run(measure, await tab.screenshot(), selector, radius, hues);

// A note that says no is the faintest case, since its dark red slash takes half of the disc.
function expectColor({ words, shares }, color) {
  const others = 1 - (shares[color] ?? 0) - (shares.dull ?? 0);
  assert(shares[color] >= 1 / 3 && shares[color] >= 3 * others, `"${words}" should be ${color}, but is ${JSON.stringify(shares)}`);
}

// Every match has to have the first color that its words name, and all four have to turn up.
async function expectNamedColors(tab, selector, radius) {
  const seen = new Set();
  for (const found of await look(tab, selector, radius)) {
    const [color] = found.words.match(/\b(red|yellow|green|blue)\b/);
    expectColor(found, color);
    seen.add(color);
  }
  assert.deepEqual([...seen].sort(), colors.toSorted(), `the colors of ${selector}`);
}

// This puzzle has a pin of each color.
async function checkColors(tab) {
  await tab.waitFor(".piece");
  await expectNamedColors(tab, ".piece .body", 0.33);
  await expectNamedColors(tab, ".corner-color .anchor svg", 0.22);

  // None of these compartments has a pinned color.
  const places = [0, 1, 2, 4].map((at) => `#compartment-${at}`);
  for (const notes of [".note:not(.struck)", ".note.struck"]) {
    for (const [index, color] of colors.entries()) {
      await tab.click(places[index]);
      await tab.click(chip(color));
    }
    await expectNamedColors(tab, `${notes} svg`, 0.22);
  }

  await tab.click(places[0]);
  await expectNamedColors(tab, "[aria-label='color'] .chip svg", 0.22);

  await tab.click(places[0]);
  for (const [index, color] of colors.entries()) {
    await tab.click(`.piece[aria-label*=' ${color} ']`);
    await tab.click(places[index]);
  }
  await expectNamedColors(tab, ".occupant .body", 0.33);
}

// This runs in the page. A square fills its corners, and a flower has a notch in its side.
function outlines() {
  return [...document.querySelectorAll(".piece .body, .occupant .body")].map((body) => {
    const holder = body.closest("[aria-label]");
    const covers = (x, y) => body.isPointInFill(new DOMPoint(x, y));
    const { a, b } = body.getScreenCTM();
    return {
      words: holder.ariaLabel,
      shape: covers(35, 35) ? "square" : covers(40, 0) ? "round" : "flower",
      scale: (Math.hypot(a, b) * 100) / body.closest(".piece, .occupant").offsetWidth,
    };
  });
}

async function checkShapesAndSizes(tab) {
  const buttons = await tab.run(outlines);
  assert.equal(buttons.length, 16);
  for (const { words, shape, scale } of buttons) {
    const size = scale < 0.75 ? "small" : scale > 0.95 ? "large" : "middling";
    assert.match(words, new RegExp(`${size} \\w+ ${shape} button`));
  }
}

// The classes for these are checked by the page tests, which can't tell whether they show.
async function checkSignals(tab) {
  await tab.click("#compartment-0");
  const dimmed = await look(tab, ".piece.dimmed .body", 0.33);
  assert.equal(dimmed.length, 2);
  for (const { words, shares } of dimmed) assert(shares.dull > 0.95, `"${words}" should be dimmed`);

  await tab.click(piece(blueSquare));
  await put(tab, blueFlower, 1);
  await put(tab, redFlower, 3);
  for (const [standing, color] of [["met", "green"], ["broken", "red"]]) {
    const numbers = await look(tab, `.count-${standing}`, 0.4);
    assert.equal(numbers.length, 1);
    expectColor(numbers[0], color);
  }
}

// A cross and a line of tacking each have to change what's drawn, and by more than a color.
async function checkCrossesAndTacking(tab) {
  const flower = piece(redFlower);
  const drawn = (selector, pseudo, property) =>
    tab.run((...args) => getComputedStyle(document.querySelector(args[0]), args[1])[args[2]], selector, pseudo, property);

  for (const target of [".idea button", "#compartment-4", chip("blue"), ".crosser", flower]) await tab.click(target);
  const [crossed] = await look(tab, ".crossed-out .body", 0.5);
  assert(crossed.shares.red > 0.1, `a crossed button should stand out, but is ${JSON.stringify(crossed.shares)}`);
  for (const selector of [".cross", ".cross-count", ".note", ".chip-yes"]) {
    assert.equal(await drawn(selector, "::before", "borderTopStyle"), "dashed", selector);
  }

  for (const target of [".crosser", flower]) await tab.click(target);
  assert.notEqual(await drawn(".tacking", null, "strokeDasharray"), "none");
  for (const selector of [".tray", ".defied", ".uncovered"]) {
    assert.equal(await drawn(selector, null, "outlineStyle"), "dashed", selector);
  }
}

await withSite(async (open) => {
  for (const device of [
    { width: 1280, height: 900, scheme: "light" },
    { width: 390, height: 1000, scheme: "dark" },
  ]) {
    const tab = await open(address("heirloom", 7), device);
    await checkColors(tab);
    await checkShapesAndSizes(tab);
    await checkSignals(await open(thimble, device));
    await checkCrossesAndTacking(await open(thimble, device));
  }
});
