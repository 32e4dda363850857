#!/usr/bin/env node
// A browser whose graphics restart wipes every canvas, including those that aren't on the page.
import assert from "node:assert/strict";
import { until, withChromium } from "./support/chromium.mjs";

// Canvases are only lost if the GPU holds them, so this gives Chromium one that's run in software.
const flags = [
  "--enable-gpu",
  "--use-gl=angle",
  "--use-angle=swiftshader",
  "--ignore-gpu-blocklist",
  "--enable-unsafe-swiftshader",
  "--enable-gpu-rasterization",
];

// Lists the page's canvases, counts the restarts, and catches what "Save a picture" offers.
function spy() {
  window.pens = new Set();
  const { getContext } = HTMLCanvasElement.prototype;
  HTMLCanvasElement.prototype.getContext = function (...options) {
    const pen = getContext.apply(this, options);
    window.pens.add(pen);
    return pen;
  };

  window.restarts = 0;
  addEventListener("contextrestored", () => window.restarts++, true);
  const { createObjectURL } = URL;
  URL.createObjectURL = (file) => createObjectURL((window.saved = file));
}

// Returns the levels of a small copy of the canvas, or of a saved picture. The icing may be painted
// more or less finely from one frame to the next, and that doesn't show at this size.
async function look(tab, source = "page") {
  if (source === "saved") {
    await tab.run(() => (window.saved = undefined));
    await tab.click("Save a picture");
    await until("a picture is saved", () => tab.run(() => window.saved !== undefined));
  }

  return tab.run(async (isSaved) => {
    const canvas = document.querySelector("canvas");
    const picture = isSaved ? window.saved : await new Promise((done) => canvas.toBlob(done));
    const size = { resizeWidth: 40, resizeHeight: 36, resizeQuality: "high" };
    const pen = new OffscreenCanvas(40, 36).getContext("2d", { willReadFrequently: true });
    pen.drawImage(await createImageBitmap(picture, size), 0, 0);
    return [...pen.getImageData(0, 0, 40, 36).data];
  }, source === "saved");
}

const difference = (a, b) => Math.max(...a.map((level, i) => Math.abs(level - b[i])));

async function assertShows(tab, expected, when) {
  for (const source of ["page", "saved"]) {
    const off = difference(await look(tab, source), expected);
    assert.ok(off <= 24, `${when}, the ${source} picture is off by ${off} levels.`);
  }
}

async function lookOnceStill(tab) {
  let picture;
  await until("the picture is still", async () => {
    picture = await look(tab);
    await tab.letPass(1);
    return difference(await look(tab), picture) <= 2;
  });

  return picture;
}

async function restartGraphics(send, tab) {
  const restarts = await tab.run(() => window.restarts);
  await send("Browser.crashGpuProcess");
  await until("the canvas is restored", () => tab.run((n) => window.restarts > n, restarts));
  await tab.frames(2);
}

// Does to one canvas what a browser does as it restores it.
function wipe(index) {
  const pen = [...window.pens][index];
  pen.canvas.dispatchEvent(new Event("contextlost"));
  pen.reset();
  pen.canvas.dispatchEvent(new Event("contextrestored"));

  // Otherwise the last frame would show through any part that's no longer drawn.
  document.querySelector("canvas").getContext("2d").reset();
}

// A browser restores its canvases one by one, so the page mustn't rely on what any of them holds.
await withChromium([], async ({ newVisitor }) => {
  const tab = await (await newVisitor()).open({ before: spy });
  await tab.makeStill();
  await tab.pipe(0, 0);
  const count = await tab.run(() => window.pens.size);
  assert.ok(count > 1);
  for (const view of ["from the front", "from above"]) {
    if (view === "from above") await tab.click("From above");
    const picture = await lookOnceStill(tab);
    for (let index = 0; index < count; index++) {
      await tab.run(wipe, index);
      await tab.frames(2);
      await assertShows(tab, picture, `With canvas ${index} wiped, ${view}`);
    }
  }
});

await withChromium(flags, async ({ send, newVisitor }) => {
  const tab = await (await newVisitor()).open({ before: spy });
  await tab.makeStill();
  await tab.press(-40, 0, () => {});
  const bare = await lookOnceStill(tab);
  await tab.pipe(0, 0);
  const withDollop = await lookOnceStill(tab);
  assert.ok(difference(withDollop, bare) > 100);
  await restartGraphics(send, tab);
  await assertShows(tab, withDollop, "Two frames after the restart");
  await tab.pipe(-40, 0);
  await tab.click("Scrape it back into the bag");
  await lookOnceStill(tab);
  await assertShows(tab, bare, "After a scrape");
});
