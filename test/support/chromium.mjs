// Serves the built site, and drives it in Chromium with a real clock and a process for each tab.
import { spawn } from "node:child_process";
import { once } from "node:events";
import fs from "node:fs";
import http from "node:http";
import os from "node:os";
import path from "node:path";
import { setTimeout as sleep } from "node:timers/promises";

const patienceMs = 30_000;
const contentTypes = { ".html": "text/html", ".js": "text/javascript", ".css": "text/css" };

export async function until(what, isTrue) {
  const deadline = Date.now() + patienceMs;
  while (!(await isTrue())) {
    if (Date.now() > deadline) throw new Error(`gave up waiting for ${what}`);
    await sleep(50);
  }
}

// A request for /stall/ID gets no answer until that tab is woken.
const stalls = new Map();
const server = http.createServer((request, response) => {
  if (request.url.startsWith("/stall/")) return stalls.set(path.basename(request.url), response);
  const file = path.join(process.env.SITE, request.url === "/" ? "index.html" : request.url);
  if (!fs.existsSync(file)) return response.writeHead(404).end();
  response.writeHead(200, { "content-type": contentTypes[path.extname(file)] ?? "image/svg+xml" });
  response.end(fs.readFileSync(file));
});
await once(server.listen(0, "127.0.0.1"), "listening");

// It loads only our own page, and its sandbox can't start in a container.
const profile = fs.mkdtempSync(path.join(os.tmpdir(), "magpie-"));
const chromium = spawn(
  process.env.CHROME_PATH ?? process.env.CHROME ?? "chromium",
  ["--headless", "--no-sandbox", "--remote-debugging-pipe", `--user-data-dir=${profile}`],
  { stdio: ["ignore", "ignore", "ignore", "pipe", "pipe"] },
);

const replies = new Map();
let lastId = 0;
let unread = "";
chromium.stdio[4].setEncoding("utf8").on("data", (text) => {
  const messages = (unread + text).split("\0");
  unread = messages.pop();
  for (const message of messages.map((json) => JSON.parse(json))) replies.get(message.id)?.(message);
});

export async function send(method, params = {}, sessionId = undefined) {
  const id = ++lastId;
  chromium.stdio[3].write(`${JSON.stringify({ id, method, params, sessionId })}\0`);
  const reply = await Promise.race([
    new Promise((resolve) => replies.set(id, resolve)),
    sleep(4 * patienceMs, { error: { message: "no answer" } }, { ref: false }),
  ]);
  if (reply.error) throw new Error(`${method}: ${reply.error.message}`);
  return reply.result;
}

export async function quit() {
  server.closeAllConnections();
  server.close();
  await Promise.all([once(chromium, "exit"), send("Browser.close")]);
  fs.rmSync(profile, { recursive: true, force: true, maxRetries: 10 });
}

// Runs `steps` with storage of its own, which is shared by the tabs that it opens.
export async function inNewBrowser(steps) {
  const { browserContextId } = await send("Target.createBrowserContext");
  try {
    await steps(() => Tab.open(browserContextId));
  } finally {
    await send("Target.disposeBrowserContext", { browserContextId });
  }
}

const findButton = (label) =>
  `[...document.querySelectorAll("button")]
    .find((button) => (button.ariaLabel ?? button.innerText).trim() === ${JSON.stringify(label)})`;

class Tab {
  static async open(browserContextId) {
    const tab = new Tab();
    const target = { url: "about:blank", browserContextId, newWindow: true };
    tab.id = (await send("Target.createTarget", target)).targetId;
    tab.session = (await send("Target.attachToTarget", { targetId: tab.id, flatten: true })).sessionId;

    // With no animations to draw, many tabs can run at once.
    const features = [{ name: "prefers-reduced-motion", value: "reduce" }];
    await tab.send("Emulation.setEmulatedMedia", { features });
    await tab.load();
    return tab;
  }

  send(method, params) {
    return send(method, params, this.session);
  }

  async evaluate(expression) {
    const reply = await this.send("Runtime.evaluate", { expression, returnByValue: true });
    if (reply.exceptionDetails) throw new Error(reply.exceptionDetails.exception.description);
    return reply.result.value;
  }

  async load() {
    await this.send("Page.navigate", { url: `http://127.0.0.1:${server.address().port}/` });
    await until("the page", () => this.text("h1"));
  }

  close() {
    return send("Target.closeTarget", { targetId: this.id });
  }

  text(selector) {
    return this.evaluate(
      `[...document.querySelectorAll("${selector}")].map((part) => part.innerText).join(" | ")`,
    );
  }

  awaitButton(label) {
    return until(label, () => this.evaluate(`Boolean(${findButton(label)})`));
  }

  async click(...labels) {
    for (const label of labels) {
      await this.awaitButton(label);
      await this.evaluate(`${findButton(label)}.click()`);
    }
  }

  async middleOf(label) {
    await this.awaitButton(label);
    return this.evaluate(`{
      const button = ${findButton(label)};
      button.scrollIntoView({ block: "center" });
      const { x, y, width, height } = button.getBoundingClientRect();
      ({ x: x + width / 2, y: y + height / 2 });
    }`);
  }

  // These two don't wait for the tab, which takes its input only once it wakes.
  queueKey(key) {
    for (const type of ["keyDown", "keyUp"]) {
      this.send("Input.dispatchKeyEvent", { type, key, code: `Key${key.toUpperCase()}` });
    }
  }

  queueClick(point) {
    for (const type of ["mousePressed", "mouseReleased"]) {
      this.send("Input.dispatchMouseEvent", { type, ...point, button: "left", clickCount: 1 });
    }
  }

  // Has the frame after each click take as long as it would on an overloaded device.
  slowDown() {
    return this.evaluate(`addEventListener("click", () => requestAnimationFrame(() => {
      for (const end = Date.now() + 350; Date.now() < end; );
    }))`);
  }

  // Blocks the tab from when it shows this heading until `wake`, so its timers and messages pile up.
  // Any buttons are clicked once the watch is set, so that a brief heading can't be missed.
  async stall(heading, ...buttons) {
    await this.evaluate(`(function watch() {
      if (document.querySelector(".story h2").innerText !== "${heading}") return void setTimeout(watch, 10);
      setTimeout(() => {
        const request = new XMLHttpRequest();
        request.open("GET", "/stall/${this.id}", false);
        request.send();
      });
    })()`);
    await this.click(...buttons);
    await until("the stall", () => stalls.has(this.id));
  }

  wake() {
    stalls.get(this.id).end();
    stalls.delete(this.id);
  }
}
