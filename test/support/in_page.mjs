// Helpers for the code that a script runs in the page. openPage makes each of them a global there.

export function all(selector, within = document) {
  return [...within.querySelectorAll(selector)];
}

// Lets the page draw what has changed.
export function pause(ms = 0) {
  return new Promise((resolve) => setTimeout(resolve, ms));
}

export async function click(label) {
  all("button").find((it) => (it.ariaLabel ?? it.textContent.trim()) === label).click();
  await pause();
}

export async function setField(label, value) {
  const labelOf = (field) => field.ariaLabel ?? field.labels[0].textContent;
  const field = all("input, select").find((it) => labelOf(it).startsWith(label));
  field.value = value;
  for (const name of ["input", "change"]) field.dispatchEvent(new Event(name, { bubbles: true }));
  await pause();
}

// Draws a screenshot, given in base 64, on a canvas whose pixels can be read.
export async function readPicture(png) {
  const bytes = Uint8Array.from(atob(png), (letter) => letter.charCodeAt(0));
  const picture = await createImageBitmap(new Blob([bytes]));
  const context = new OffscreenCanvas(picture.width, picture.height).getContext("2d");
  context.drawImage(picture, 0, 0);
  return context;
}
