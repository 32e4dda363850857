#!/usr/bin/env node
// A cake that the browser hasn't handed over may still be whole, so nothing may replace it.
import assert from "node:assert/strict";
import { sleep, until, withChromium } from "./support/chromium.mjs";

const notice = /this visit won’t be kept.*A reload may bring the last cake back/;

// Returns the amounts of the cake, which a tab that's only watched would show.
async function keepTwoDollops(visitor) {
  const tab = await visitor.open();
  await tab.makeStill();
  for (const x of [-45, 45]) await tab.pipe(x, -30);
  const noted = await tab.figures();
  await until("the cake is kept", async () => {
    await sleep(2000);
    const watched = await visitor.open();
    const amounts = await firstFigures(watched);
    await watched.close();
    return amounts.laidDown === noted.laidDown;
  });

  await tab.close();
  return noted;
}

async function firstFigures(tab) {
  await until("some icing shows", async () => (await tab.figures()).laidDown > 0);
  return tab.figures();
}

// Keeps every database busy from another tab. Returns a function that frees them.
async function stallStorage(visitor) {
  const staller = await visitor.open({ path: "/blank.html" });
  await staller.run(async () => {
    for (const { name } of await indexedDB.databases()) {
      const opening = indexedDB.open(name);
      await new Promise((resolve) => (opening.onsuccess = resolve));
      const names = [...opening.result.objectStoreNames];
      const store = opening.result.transaction(names, "readwrite").objectStore(names[0]);
      const stall = () => window.isFreed || (store.count().onsuccess = stall);
      stall();
    }
  });

  return () => staller.run(() => (window.isFreed = true));
}

async function slowHandover(visitor) {
  const noted = await keepTwoDollops(visitor);
  const free = await stallStorage(visitor);
  const opened = Date.now();
  const tab = await visitor.open();
  await firstFigures(tab);
  assert.ok(Date.now() - opened >= 10_000);
  assert.ok((await tab.texts("button")).includes("Stop the show"));
  const notices = await tab.texts(".toast");
  await sleep(4000);
  await free();
  await sleep(1000);
  await tab.click("Violet");
  await tab.press(0, 0, () => sleep(2000));
  await sleep(3000);
  await tab.reload();
  assert.deepEqual(await firstFigures(tab), noted);
  assert.equal(notices.length, 1);
  assert.match(notices[0], notice);
  assert.deepEqual(await tab.texts(".toast"), []);
}

await withChromium([], async ({ newVisitor }) => slowHandover(await newVisitor()));
