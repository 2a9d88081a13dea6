// Opens the built site in Chromium, for the tests that need real pixels, fingers or timing.
import { spawn } from "node:child_process";
import { once } from "node:events";
import { mkdtemp, readFile, rm } from "node:fs/promises";
import { createServer } from "node:http";
import { tmpdir } from "node:os";
import { extname, join } from "node:path";
import { setTimeout as sleep } from "node:timers/promises";

const types = { ".html": "text/html", ".js": "text/javascript", ".svg": "image/svg+xml" };

async function serve(folder) {
  const server = createServer(async (request, response) => {
    const { pathname } = new URL(request.url, "http://site");
    const file = join(folder, pathname === "/" ? "index.html" : pathname);
    const body = await readFile(file).catch(() => null);
    response.writeHead(body ? 200 : 404, { "content-type": types[extname(file)] ?? "text/plain" });
    response.end(body);
  });
  await once(server.listen(0, "127.0.0.1"), "listening");
  return server;
}

// Returns a function that makes one call of the DevTools protocol, over the browser's pipes.
function connect(browser) {
  const waiting = new Map();
  let unread = "";
  browser.stdio[4].setEncoding("utf8").on("data", (text) => {
    const messages = (unread + text).split("\0");
    unread = messages.pop();
    for (const { id, result, error } of messages.map((it) => JSON.parse(it))) {
      if (error) waiting.get(id)?.reject(new Error(error.message));
      else waiting.get(id)?.resolve(result);
    }
  });
  browser.on("close", () => waiting.forEach((it) => it.reject(new Error("Chromium has stopped"))));

  return (method, params = {}, sessionId) =>
    new Promise((resolve, reject) => {
      const id = waiting.size + 1;
      waiting.set(id, { resolve, reject });
      browser.stdio[3].write(JSON.stringify({ id, method, params, sessionId }) + "\0");
    });
}

// A tab has its own storage, unless it's opened `beside` another. It draws two pixels for each of
// CSS's, with no animations.
async function openTab(call, site, path, device) {
  const { width, height, scheme = "light", isHighContrast = false, isPhone = false, beside } = device;
  const { browserContextId } = beside ?? (await call("Target.createBrowserContext"));
  const { targetId } = await call("Target.createTarget", { url: "about:blank", browserContextId, newWindow: true });
  const { sessionId } = await call("Target.attachToTarget", { targetId, flatten: true });
  const send = (method, params) => call(method, params, sessionId);

  const resize = (width, height) =>
    send("Emulation.setDeviceMetricsOverride", { width, height, deviceScaleFactor: 2, mobile: isPhone });

  await resize(width, height);
  await send("Emulation.setTouchEmulationEnabled", { enabled: isPhone });
  await send("Emulation.setEmulatedMedia", {
    features: [
      { name: "prefers-reduced-motion", value: "reduce" },
      { name: "prefers-color-scheme", value: scheme },
      { name: "forced-colors", value: isHighContrast ? "active" : "none" },
    ],
  });

  const visit = (path) => send("Page.navigate", { url: site + path });
  if (path) await visit(path);

  // Runs a function in the page.
  async function run(code, ...args) {
    const expression = `(${code})(...${JSON.stringify(args)})`;
    const reply = await send("Runtime.evaluate", { expression, awaitPromise: true, returnByValue: true });
    if (reply.exceptionDetails) throw new Error(reply.exceptionDetails.exception.description);
    return reply.result.value;
  }

  async function waitFor(selector) {
    while (!(await run((it) => document.querySelector(it) !== null, selector))) await sleep(50);
  }

  async function click(selector) {
    await waitFor(selector);
    await run(async (it) => {
      document.querySelector(it).click();
      await new Promise(requestAnimationFrame);
    }, selector);
  }

  // Both halves are sent at once, or a busy machine could make it a long press.
  async function tapAt({ x, y }) {
    await Promise.all([
      send("Input.dispatchTouchEvent", { type: "touchStart", touchPoints: [{ x, y }] }),
      send("Input.dispatchTouchEvent", { type: "touchEnd", touchPoints: [] }),
    ]);
  }

  // The pointer rests before it presses, so that whatever a hover does has happened. With `to`, it
  // drags there before it lets go.
  async function clickAt(from, { button = "left", to } = {}) {
    const mouse = (type, { x, y }, more) => send("Input.dispatchMouseEvent", { type, x, y, ...more });
    await mouse("mouseMoved", from);
    await run(() => new Promise(requestAnimationFrame));
    await mouse("mousePressed", from, { button, clickCount: 1 });
    for (const step of to ? [{ x: from.x - 20, y: from.y }, to] : []) await mouse("mouseMoved", step, { button });
    await mouse("mouseReleased", to ?? from, { button, clickCount: 1 });
    await run(() => new Promise(requestAnimationFrame));
  }

  const screenshot = async (clip) => (await send("Page.captureScreenshot", { clip })).data;
  const close = () => call("Target.closeTarget", { targetId });
  return { browserContextId, visit, run, waitFor, click, tapAt, clickAt, resize, screenshot, close };
}

// Gives `work` a function that opens a tab, which is blank if it has no path. The browser is stopped
// after five minutes at most.
export async function withSite(work) {
  const server = await serve(process.env.SITE);
  const profile = await mkdtemp(join(tmpdir(), "buttons-"));
  const flags = ["--headless", "--remote-debugging-pipe", "--force-color-profile=srgb", `--user-data-dir=${profile}`];
  if (process.env.STET_NO_BROWSER_SANDBOX === "1") flags.push("--no-sandbox");
  const browser = spawn(process.env.CHROME_PATH ?? "chromium", flags, {
    stdio: ["ignore", "ignore", "ignore", "pipe", "pipe"],
    timeout: 5 * 60_000,
  });
  const stopped = once(browser, "close");

  try {
    const call = connect(browser);
    await work((path, device) => openTab(call, `http://127.0.0.1:${server.address().port}`, path, device));
  } finally {
    browser.kill();
    await stopped;
    server.close();
    await rm(profile, { recursive: true, force: true, maxRetries: 10 });
  }
}
