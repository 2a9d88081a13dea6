#!/usr/bin/env node
// Makes the fullest tray on the built page, and sends it from a browser that won't copy. A page test
// can't do this, since its clipboard never refuses.
import assert from "node:assert/strict";
import { withSite } from "./support/chromium.mjs";
import { address, labels, largeSquare, put } from "./support/player.mjs";

const ordinary = address("heirloom", 1);
const phone = { width: 390, height: 800, scheme: "light" };

// This runs in the page. It crosses out every button, and notes every "no", in one compartment.
async function markEverything(at) {
  async function press(element) {
    element.click();
    await new Promise((resolve) => setTimeout(resolve));
  }

  await press(document.querySelector(`#compartment-${at}`));
  for (const chip of document.querySelectorAll(".chip:enabled")) {
    await press(chip);
    await press(chip);
  }
  await press(document.querySelector(".crosser"));
  for (const piece of document.querySelectorAll(".piece")) await press(piece);
  await press(document.querySelector(`#compartment-${at}`));
}

await withSite(async (open) => {
  const sender = await open(ordinary, phone);
  await sender.waitFor(".compartment");
  for (let at = 0; at < 16; at++) await sender.run(markEverything, at);
  await put(sender, largeSquare, 12);

  await sender.run(() => {
    navigator.clipboard.writeText = () => Promise.reject(new DOMException("Refused", "NotAllowedError"));
    document.execCommand = () => false;
  });
  await sender.click(".sharing");
  await sender.waitFor(".toast");
  const { text, isInSight } = await sender.run(() => {
    const toast = document.querySelector(".toast");
    const { left, top, right, bottom } = toast.getBoundingClientRect();
    const isOnScreen = left >= 0 && top >= 0 && right <= innerWidth && bottom <= innerHeight;
    return { text: toast.innerText, isInSight: isOnScreen && toast.scrollWidth <= toast.clientWidth };
  });
  assert(isInSight, "all of the link should show");

  const { pathname, search } = new URL(text.match(/^This browser wouldn't copy it\. The link is (\S+)/)[1]);
  const link = pathname + search;
  assert(link.startsWith(ordinary) && link.length <= ordinary.length + 400, link);

  const friend = await open(link, phone);
  await friend.waitFor(".occupant");
  const arrived = await labels(friend);
  assert.deepEqual(arrived, await labels(sender));
  assert.equal(arrived.join().match(/crossed out/g).length, 256);
  assert.equal(arrived.join().match(/noted not/g).length, 182);
});
