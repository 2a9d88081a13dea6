#!/usr/bin/env node
// Aims at the very edges of the buttons in the tin. A page test presses their middles.
import assert from "node:assert/strict";
import { withSite } from "./support/chromium.mjs";
import { address, labels, occupants, thimble, yellowSquare } from "./support/player.mjs";

const laptop = { width: 1280, height: 800 };

// This runs in the page, and looks at every other pixel of the tin and the tray. A point on a face
// has to be that button's, and so does any other that's in the circle of one small button alone. It
// gives the buttons that lose a point, and the point of each face that's farthest from its middle.
function survey() {
  const buttons = [...document.querySelectorAll(".piece .body, .occupant .body")].map((body) => {
    const control = body.closest("button");
    const { x, y, width, height } = control.getBoundingClientRect();
    const toPicture = body.getScreenCTM().inverse();
    return {
      control,
      box: body.getBoundingClientRect(),
      reach: (point) => Math.hypot(point.x - x - width / 2, point.y - y - height / 2) / (control.offsetWidth / 2),
      hasOnFace: (point) => body.isPointInFill(point.matrixTransform(toPicture)),
    };
  });

  const losers = new Set();
  const tips = {};
  for (const button of buttons) {
    const { control, box, reach } = button;
    const others = buttons.filter((it) => it !== button);
    const isSmall = control.matches(".piece:has(.size-small)");
    const margin = isSmall ? box.width / 2 : 0;
    for (let x = Math.floor(box.left - margin); x < box.right + margin; x += 2) {
      for (let y = Math.floor(box.top - margin); y < box.bottom + margin; y += 2) {
        const point = new DOMPoint(x, y);
        const isOnFace = button.hasOnFace(point);
        const isNear = isSmall && reach(point) < 0.95 && others.every((it) => it.reach(point) > 1.05 && !it.hasOnFace(point));
        if (!isOnFace && !isNear) continue;
        if (document.elementFromPoint(x, y)?.closest("button") !== control) losers.add(control.ariaLabel);
        if (isOnFace && !(reach(tips[control.ariaLabel] ?? point) > reach(point))) tips[control.ariaLabel] = { x, y };
      }
    }
  }
  return { losers: [...losers], tips };
}

// With a compartment chosen, some buttons are dimmed. The placed one leaves an empty spot.
async function findLosers(open, level, width) {
  const tab = await open(address(level, 1), { width, height: 1000 });
  for (const target of ["#compartment-1", ".spot:last-child .piece", "#compartment-0"]) await tab.click(target);
  const { losers } = await tab.run(survey);
  await tab.close();
  return losers.map((it) => `${level} at ${width}: ${it}`);
}

// A button turns when the pointer comes, which may take its tip away from under the pointer.
async function pressEveryTip(open, level) {
  const tab = await open(address(level, 1), laptop);
  await tab.waitFor(".piece");
  const { tips } = await tab.run(survey);
  const { x, y } = await tab.run(() => document.querySelector("#compartment-0").getBoundingClientRect().toJSON());
  const faults = [];
  for (const [name, tip] of Object.entries(tips)) {
    for (const [how, options, outcome] of [
      ["click", {}, `A1, ${name}`],
      ["right click", { button: "right" }, `crossed out ${name}`],
      ["drag", { to: { x: x + 30, y: y + 30 } }, `A1, ${name}`],
    ]) {
      await tab.click("#compartment-0");
      await tab.clickAt(tip, options);
      const [told] = await labels(tab);
      if (!told.includes(outcome)) faults.push(`${level}: a ${how} on the ${name}`);
      await tab.run(() => document.querySelector("[aria-label='Start over']").click());
      await tab.run(() => document.querySelector(".compartment[aria-pressed='true']")?.click());
    }
  }
  await tab.close();
  return faults;
}

await withSite(async (open) => {
  const faults = await Promise.all(["thimble", "pincushion", "workbasket", "heirloom"].map(async (level) => [
    ...(await findLosers(open, level, 390)),
    ...(await findLosers(open, level, 1280)),
    ...(await pressEveryTip(open, level)),
  ]));
  assert.deepEqual(faults.flat(), []);

  for (const [path, point, name] of [
    [thimble, { x: 985, y: 285 }, yellowSquare],
    [address("heirloom", 1), { x: 856, y: 432 }, "large yellow flower button with four holes"],
  ]) {
    const tab = await open(path, laptop);
    await tab.click("#compartment-0");
    await tab.clickAt(point);
    assert.deepEqual((await occupants(tab)).filter((it) => it !== "empty"), [name]);
    await tab.close();
  }
});
