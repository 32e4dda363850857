#!/usr/bin/env node
// A cake that the browser hasn't handed over may still be whole, so nothing may replace it.
import assert from "node:assert/strict";
import { sleep, until, withChromium } from "./support/chromium.mjs";

const notice = /this visit won’t be kept.*A reload may bring the last cake back/;

// Returns the amounts of the cake, which a tab that's only watched would show.
async function keepTwoDollops(visitor) {
  const tab = await visitor.open();
  await tab.makeStill();
  for (const x of [-45, 45]) await tab.pipe(x, -30);
  let noted;
  await until("the last crumb has landed, and the cake is kept", async () => {
    noted = await tab.figures();
    await tab.letPass(2);
    const watched = await visitor.open();
    const amounts = [await firstFigures(watched), await tab.figures()];
    await watched.close();
    return amounts.every(({ laidDown }) => laidDown === noted.laidDown);
  });

  await tab.close();
  return noted;
}

async function firstFigures(tab) {
  await until("some icing shows", async () => (await tab.figures()).laidDown > 0);
  return tab.figures();
}

// Keeps every database busy from another tab. Returns a function that frees them.
async function stallStorage(visitor) {
  const staller = await visitor.open({ path: "/blank.html" });
  await staller.run(async () => {
    for (const { name } of await indexedDB.databases()) {
      const opening = indexedDB.open(name);
      await new Promise((resolve) => (opening.onsuccess = resolve));
      const names = [...opening.result.objectStoreNames];
      const store = opening.result.transaction(names, "readwrite").objectStore(names[0]);
      const stall = () => window.isFreed || (store.count().onsuccess = stall);
      stall();
    }
  });

  return () => staller.run(() => (window.isFreed = true));
}

async function slowHandover(visitor) {
  const noted = await keepTwoDollops(visitor);
  const free = await stallStorage(visitor);
  const opened = Date.now();
  const tab = await visitor.open();
  await firstFigures(tab);
  assert.ok(Date.now() - opened >= 10_000);
  assert.ok((await tab.texts("button")).includes("Stop the show"));
  const notices = await tab.texts(".toast");
  await sleep(4000);
  await free();
  await sleep(1000);
  await tab.click("Violet");
  await tab.press(0, 0, () => sleep(2000));
  await sleep(3000);
  await tab.reload();
  assert.deepEqual(await firstFigures(tab), noted);
  assert.equal(notices.length, 1);
  assert.match(notices[0], notice);
  assert.deepEqual(await tab.texts(".toast"), []);
}

// The first file that this tab asks for is refused.
function refuseOnce() {
  if (sessionStorage.hasRefused) return;
  sessionStorage.hasRefused = true;
  const { get } = IDBObjectStore.prototype;
  IDBObjectStore.prototype.get = () => {
    IDBObjectStore.prototype.get = get;
    throw new DOMException("The connection was lost.", "UnknownError");
  };
}

// If this changed, a tab that's still piping would stop being kept.
const lastWork = (tab) => tab.run(() => localStorage.getItem("icing-changed-at"));

async function doEveryKindOfWork(tab) {
  await tab.pipe(0, 0);
  await tab.click("Melt");
  await tab.press(0, 0, () => tab.frames(10));
  const buttons = ["Scrape it back into the bag", "Undo", "Take back", "Put back"];
  for (const button of [...buttons, "Lemon", "Round tip", "Steady", "Tower"]) {
    await tab.click(button);
    await tab.frames(2);
  }

  await tab.slide("Height", 30);
  await sleep(2000);
}

async function nothingIsWritten(visitor, handover) {
  const noted = await keepTwoDollops(visitor);
  const blank = await visitor.open({ path: "/blank.html" });
  const worked = await lastWork(blank);
  const free = handover === "refused" ? () => {} : await stallStorage(visitor);
  const tab = await visitor.open({ before: handover === "refused" ? refuseOnce : undefined });
  await tab.click("Violet");
  await tab.click("By hand");
  if (handover === "in time") {
    await free();
    assert.deepEqual(await firstFigures(tab), noted);
    await sleep(2000);
  } else {
    await until("there's a notice", async () => (await tab.texts(".toast")).length > 0);
    await free();
    await doEveryKindOfWork(tab);
  }

  const notices = await tab.texts(".toast");
  assert.equal(await lastWork(tab), worked, handover);
  await tab.reload();
  assert.deepEqual(await firstFigures(tab), noted, handover);
  assert.equal(notices.filter((text) => notice.test(text)).length, handover === "in time" ? 0 : 1);
}

await withChromium([], async ({ newVisitor }) => {
  const handovers = ["late", "refused", "in time"];
  await Promise.all([
    slowHandover(await newVisitor()),
    ...handovers.map(async (handover) => nothingIsWritten(await newVisitor(), handover)),
  ]);
});
