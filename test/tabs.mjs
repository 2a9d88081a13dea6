#!/usr/bin/env node
// Plays in one tab while another is loading a link with a tray. A page test can't, since its tabs
// take turns. In Chromium, a tab that's busy setting a puzzle hears of no saves until it's done.
import assert from "node:assert/strict";
import { setTimeout as sleep } from "node:timers/promises";
import { withSite } from "./support/chromium.mjs";
import { address, blueFlower, largeSquare, occupants, piece, texts, thimble } from "./support/player.mjs";

const laptop = { width: 1280, height: 800 };
const heirloom = (seed) => address("heirloom", seed);

// Gives a link that has one button in A1, and that button's name.
async function copyLink(open, seed) {
  const tab = await open(heirloom(seed), laptop);
  await tab.click("#compartment-0");
  await tab.click(".piece[aria-label^='small']");
  await tab.run(() => void (navigator.clipboard.writeText = async (text) => (window.copied = new URL(text))));
  await tab.click(".sharing");
  const link = { seed, path: await tab.run(() => `/${copied.search}`), button: (await occupants(tab))[0] };
  await tab.close();
  return link;
}

async function openTwo(open, path) {
  const first = await open(path, laptop);
  return [first, await open(null, { ...laptop, beside: first })];
}

// Waits until the tabs have loaded, and have had time to hear of each other's saves. They time that
// themselves, so that on a busy machine they get longer.
async function settle(tabs) {
  for (const tab of tabs) await tab.waitFor(".compartment");
  for (let round = 0; round < 10; round++) {
    await Promise.all(tabs.map((tab) => tab.run(() => new Promise((resolve) => setTimeout(resolve, 40)))));
  }
}

async function listed(tab) {
  await tab.click("[aria-label='Unfinished']");
  await tab.waitFor(".unfinished");
  return (await texts(tab, ".entry :is(b, .handful)")).join(" ").split(/ (?=Thimble|Heirloom)/).sort();
}

async function openTwoLinks(open, links, apart) {
  const tabs = await openTwo(open, null);
  await Promise.all(tabs.map((tab, index) => sleep(index * apart).then(() => tab.visit(links[index].path))));
  for (const when of ["at first", "after a reload"]) {
    if (when !== "at first") await Promise.all(tabs.map((tab, index) => tab.visit(heirloom(links[index].seed))));
    await settle(tabs);
    for (const [index, tab] of tabs.entries()) {
      assert.equal((await occupants(tab))[0], links[index].button, `tab ${index + 1} ${when}, ${apart} ms apart`);
    }
  }
  assert.deepEqual(await listed(tabs[0]), ["Heirloom Handful No. 1", "Heirloom Handful No. 2"]);
  for (const tab of tabs) await tab.close();
}

async function placeWhileLoading(open, link, path, name, at, delay) {
  const tabs = await openTwo(open, path);
  await tabs[0].click(`#compartment-${at}`);
  await Promise.all([tabs[1].visit(link.path), sleep(delay).then(() => tabs[0].click(piece(name)))]);
  await settle(tabs);
  assert.equal((await occupants(tabs[0]))[at], name, `a move in ${path} after ${delay} ms`);
  return tabs;
}

async function moveInAnotherHandful(open, link, delay) {
  const [first, second] = await placeWhileLoading(open, link, thimble, blueFlower, 4, delay);
  assert.deepEqual(await listed(second), ["Heirloom Handful No. 1", "Thimble Handful No. 1"]);
  await first.click("[aria-label='Undo']");
  assert.equal((await occupants(first))[4], "empty");
  for (const tab of [first, second]) await tab.close();
}

async function moveInTheSameHandful(open, link, delay) {
  const [first, second] = await placeWhileLoading(open, link, heirloom(1), largeSquare, 4, delay);
  const tray = await occupants(first);
  assert.deepEqual(await occupants(second), tray);
  assert.deepEqual(await texts(second, "dialog h2"), tray[0] === link.button ? [] : ["Replace your tray?"]);
  for (const tab of [first, second]) await tab.close();
}

await withSite(async (open) => {
  const links = await Promise.all([1, 2].map((seed) => copyLink(open, seed)));
  for (const apart of [0, 100, 300, 500, 700]) await openTwoLinks(open, links, apart);
  for (const delay of [100, 200, 300]) {
    await moveInAnotherHandful(open, links[0], delay);
    await moveInTheSameHandful(open, links[0], delay);
  }
});
