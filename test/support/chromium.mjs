// Drives the built page in Chromium, for what a page test can't make a browser do.
import { spawn } from "node:child_process";
import { once } from "node:events";
import { mkdtemp, readFile, rm } from "node:fs/promises";
import { createServer } from "node:http";
import { tmpdir } from "node:os";
import { extname, join } from "node:path";
import { setTimeout as sleep } from "node:timers/promises";

export { sleep };

const types = { ".html": "text/html", ".js": "text/javascript", ".css": "text/css" };

// On a busy machine, a GPU that's run in software can take over a second for each frame.
const longestWait = 240_000;

export async function until(what, isTrue) {
  const end = Date.now() + longestWait;
  while (!(await isTrue())) {
    if (Date.now() > end) throw new Error(`It never came true that ${what}.`);
    await sleep(50);
  }
}

// Serves the site, starts Chromium, and stops both once `work` is over.
export async function withChromium(flags, work) {
  const server = createServer(async (request, response) => {
    const path = new URL(request.url, "http://site").pathname;
    response.setHeader("content-type", types[extname(path)] ?? "application/octet-stream");
    response.end(await readFile(join(process.env.SITE, path)).catch(() => ""));
  }).listen(0, "127.0.0.1");
  await once(server, "listening");
  const profile = await mkdtemp(join(tmpdir(), "icing-"));

  // Chromium won't start as root with its own sandbox. It only opens this site.
  const sandbox = process.getuid?.() === 0 ? ["--no-sandbox"] : [];
  const chromium = spawn(
    process.env.CHROME_PATH ?? "chromium",
    ["--headless", "--remote-debugging-pipe", `--user-data-dir=${profile}`, ...sandbox, ...flags],
    { stdio: ["ignore", "ignore", "ignore", "pipe", "pipe"] },
  );
  const exit = once(chromium, "exit");
  const send = connect(chromium.stdio[3], chromium.stdio[4]);
  const origin = `http://127.0.0.1:${server.address().port}`;
  try {
    await work({ send, newVisitor: () => newVisitor(send, origin) });
  } finally {
    chromium.kill();
    await exit;
    server.closeAllConnections();
    server.close();
    await rm(profile, { recursive: true, force: true, maxRetries: 10 });
  }
}

// Speaks the DevTools protocol, whose messages each end with a zero byte.
function connect(output, input) {
  const waiting = new Map();
  let lastId = 0;
  let unread = "";
  input.setEncoding("utf8").on("data", (text) => {
    const messages = (unread + text).split("\0");
    unread = messages.pop();
    for (const message of messages.map((json) => JSON.parse(json))) {
      waiting.get(message.id)?.(message);
      waiting.delete(message.id);
    }
  });

  return async (method, params = {}, sessionId) => {
    const id = ++lastId;
    output.write(`${JSON.stringify({ id, method, params, sessionId })}\0`);
    const { result, error } = await new Promise((resolve) => waiting.set(id, resolve));
    if (error) throw new Error(`${method}: ${error.message}`);
    return result;
  };
}

// Each visitor has storage of their own. Each of their tabs has a window, so that none is hidden.
async function newVisitor(send, origin) {
  const { browserContextId } = await send("Target.createBrowserContext");
  await send("Browser.setDownloadBehavior", { behavior: "deny", browserContextId });
  return {
    // `before` runs ahead of the page's own code. A path that the site lacks is a blank page.
    async open({ path = "/index.html", before } = {}) {
      const target = { url: "about:blank", browserContextId, newWindow: true };
      const { targetId } = await send("Target.createTarget", target);
      const { sessionId } = await send("Target.attachToTarget", { targetId, flatten: true });
      const tab = new Tab((method, params) => send(method, params, sessionId));
      await tab.send("Page.enable");
      await tab.resize(400, 600);
      if (before) {
        await tab.send("Page.addScriptToEvaluateOnNewDocument", { source: `(${before})()` });
      }

      await tab.visit(origin + path);
      return tab;
    },
  };
}

class Tab {
  constructor(send) {
    this.send = send;
  }

  // Runs a function in the page.
  async run(code, ...args) {
    const expression = `(${code})(...${JSON.stringify(args)})`;
    const options = { expression, awaitPromise: true, returnByValue: true };
    const { result, exceptionDetails } = await this.send("Runtime.evaluate", options);
    if (exceptionDetails) throw new Error(exceptionDetails.exception.description);
    return result.value;
  }

  async visit(url) {
    this.url = url;
    await this.run(() => (window.isOld = true));
    await this.send("Page.navigate", { url });
    const isLoaded = () => !window.isOld && document.readyState === "complete";
    await until("the page loads", () => this.run(isLoaded).catch(() => false));
  }

  reload() {
    return this.visit(this.url);
  }

  close() {
    return this.send("Page.close");
  }

  resize(width, height) {
    const metrics = { width, height, deviceScaleFactor: 1, mobile: false };
    return this.send("Emulation.setDeviceMetricsOverride", metrics);
  }

  texts(selector) {
    return this.run((s) => [...document.querySelectorAll(s)].map((e) => e.textContent), selector);
  }

  async figures() {
    const amounts = (await this.texts("dd")).map((text) => Number(text.replace(/\D/g, "")));
    return { inBag: amounts[0], inAir: amounts[1], laidDown: amounts[2] };
  }

  click(label) {
    const click = (label) => {
      const buttons = [...document.querySelectorAll("button:enabled")];
      const button = buttons.find((b) => (b.ariaLabel ?? b.textContent) === label);
      button?.click();
      return button !== undefined;
    };
    return until(`${label} can be pressed`, () => this.run(click, label));
  }

  slide(label, value) {
    const slide = (label, value) => {
      const slider = document.querySelector(`input[aria-label=${label}]`);
      slider.value = value;
      slider.dispatchEvent(new Event("input", { bubbles: true }));
    };
    return this.run(slide, label, value);
  }

  // Holds the pointer at a place, in millimeters from the middle of the cake, during `hold`.
  async press(x, y, hold) {
    const { width, height } = await this.run(() =>
      document.querySelector("canvas").getBoundingClientRect().toJSON(),
    );
    const scale = Math.min(width / 224, height / 246);

    // The middle of the cake is 7 mm below the canvas's, and the camera looks down at 41 degrees.
    const down = 7 - y * 0.656;
    const at = { x: width / 2 + x * scale, y: height / 2 + down * scale, button: "left" };
    await this.send("Input.dispatchMouseEvent", { type: "mousePressed", clickCount: 1, ...at });
    await hold();
    await this.send("Input.dispatchMouseEvent", { type: "mouseReleased", ...at });
  }

  // Pipes about two seconds' worth, however slow the machine is, and lets it come down.
  async pipe(x, y) {
    const { inBag } = await this.figures();
    const isPiped = async () => (await this.figures()).inBag < inBag - 3300;
    await this.press(x, y, () => until("a dollop is piped", isPiped));
    await until("the rope is down", async () => (await this.figures()).inAir <= 72);
  }

  // Leaves a bare cake that stands still, with By hand chosen.
  async makeStill() {
    await until("the tour lays some icing", async () => (await this.figures()).laidDown > 0);
    await this.click("By hand");
    await this.slide("Spin", 0);
    await until("the bag is shut", async () => {
      const { inBag } = await this.figures();
      await this.letPass(0.5);
      return (await this.figures()).inBag === inBag;
    });
    await this.click("Scrape it back into the bag");
    await this.frames(2);
  }

  // Lets at least this many seconds pass for the icing, for which a frame is at most a tenth.
  letPass(seconds) {
    return Promise.all([sleep(seconds * 1000), this.frames(seconds * 10)]);
  }

  frames(count) {
    return this.run(async (count) => {
      for (let i = 0; i < count; i++) await new Promise(requestAnimationFrame);
    }, count);
  }
}
