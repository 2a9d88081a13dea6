// Steps and questions for the scripts. site/src/player.tests has a picture of Thimble No. 1.
export const address = (level, seed) => `/?tray=${level}&handful=${seed}`;
export const thimble = address("thimble", 1);

export const blueSquare = "large blue square button with three holes";
export const blueFlower = "small blue flower button with three holes";
export const redSquare = "large red square button with four holes";
export const greenFlower = "small green flower button with four holes";
export const yellowSquare = "large yellow square button with two holes";
export const redFlower = "large red flower button with four holes";

// This one is in Heirloom No. 1.
export const largeSquare = "large blue square button with two holes";

export const hint = ".actions .primary";
export const piece = (name) => `.piece[aria-label='${name}']`;

const pad = {
  color: ["red", "yellow", "green", "blue"],
  shape: ["round", "square", "flower"],
  size: ["small", "large"],
  holes: ["two holes", "three holes", "four holes"],
};

// The pad's button for a trait, such as "red" or "four holes".
export function chip(trait) {
  const [feature, traits] = Object.entries(pad).find(([, traits]) => traits.includes(trait));
  return `[aria-label='${feature}'] .chip:nth-child(${traits.indexOf(trait) + 1})`;
}

export async function put(tab, name, at) {
  await tab.click(`#compartment-${at}`);
  await tab.click(piece(name));
}

// All that a screen reader is told about each compartment.
export const labels = (tab) => tab.run(() => [...document.querySelectorAll(".compartment")].map((it) => it.ariaLabel));

// The name of the button in each compartment, or "empty".
export const occupants = async (tab) => (await labels(tab)).map((it) => it.split(", ")[1]);

export const texts = (tab, selector) =>
  tab.run((it) => [...document.querySelectorAll(it)].map((element) => element.innerText), selector);

// Gives a function that picks from a list, in the same way on every run.
export function picker(seed) {
  return (choices) => choices[(seed = (seed * 48271) % 2147483647) % choices.length];
}
