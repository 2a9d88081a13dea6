// Steps and questions for the scripts. site/src/player.tests has a picture of Thimble No. 1.
export const thimble = "/?tray=thimble&handful=1";

export const blueSquare = "large blue square button with three holes";
export const blueFlower = "small blue flower button with three holes";
export const redSquare = "large red square button with four holes";
export const greenFlower = "small green flower button with four holes";

export const piece = (name) => `.piece[aria-label='${name}']`;

export async function put(tab, name, at) {
  await tab.click(`#compartment-${at}`);
  await tab.click(piece(name));
}

// The name of the button in each compartment, or "empty".
export const occupants = (tab) =>
  tab.run(() => [...document.querySelectorAll(".compartment")].map((it) => it.ariaLabel.split(", ")[1]));

export const texts = (tab, selector) =>
  tab.run((it) => [...document.querySelectorAll(it)].map((element) => element.innerText), selector);

// Gives a function that picks from a list, in the same way on every run.
export function picker(seed) {
  return (choices) => choices[(seed = (seed * 48271) % 2147483647) % choices.length];
}
