// Opens the built site in Chromium, for what a page test can't set up or read: a contrast theme, the
// pixels of the whole page, and the page's zoom.
import { spawn } from "node:child_process";
import { once } from "node:events";
import { mkdtemp, readFile, rm } from "node:fs/promises";
import { createServer } from "node:http";
import { tmpdir } from "node:os";
import { join } from "node:path";
import { setTimeout as sleep } from "node:timers/promises";

// Calls `use` with a page, and then stops the browser and the server however that ends.
export async function withPage(use) {
  const server = createServer(serveSite).listen(0, "127.0.0.1");
  await once(server, "listening");
  const profile = await mkdtemp(join(tmpdir(), "courtyard-"));
  const flags = ["--headless", "--remote-debugging-pipe", `--user-data-dir=${profile}`];
  if (process.env.STET_NO_BROWSER_SANDBOX === "1") flags.push("--no-sandbox");
  const browser = spawn(process.env.CHROME_PATH ?? "chromium", flags, {
    stdio: ["ignore", "ignore", "ignore", "pipe", "pipe"],
    timeout: 300_000,
  });
  const send = connect(browser);
  const closed = once(browser, "close");
  try {
    const { targetId } = await send("Target.createTarget", { url: "about:blank" });
    const { sessionId } = await send("Target.attachToTarget", { targetId, flatten: true });
    const address = `http://127.0.0.1:${server.address().port}/`;
    await use(new Page(address, (method, params) => send(method, params, sessionId)));
  } finally {
    server.close().closeAllConnections();
    send("Browser.close").catch(() => {});
    await closed;
    await rm(profile, { recursive: true, force: true, maxRetries: 10 });
  }
}

async function serveSite(request, response) {
  const name = request.url === "/" ? "index.html" : request.url;
  const body = await readFile(join(process.env.SITE, name)).catch(() => null);
  const type = name.endsWith(".html") ? "text/html" : "text/javascript";
  response.writeHead(body ? 200 : 404, { "content-type": type }).end(body);
}

// Gives a function that sends a command of the DevTools protocol, and waits for its result.
function connect(browser) {
  const waiting = new Map();
  let unfinished = "";
  browser.stdio[4].setEncoding("utf8").on("data", (text) => {
    const messages = (unfinished + text).split("\0");
    unfinished = messages.pop();
    for (const reply of messages.map((message) => JSON.parse(message))) waiting.get(reply.id)?.(reply);
  });
  browser.on("exit", () => waiting.forEach((answer) => answer({ error: { message: "Chromium quit" } })));
  return (method, params = {}, sessionId) =>
    new Promise((resolve, reject) => {
      const id = waiting.size + 1;
      waiting.set(id, ({ result, error }) => (error ? reject(Error(error.message)) : resolve(result)));
      browser.stdio[3].write(JSON.stringify({ id, method, params, sessionId }) + "\0");
    });
}

class Page {
  constructor(address, send) {
    Object.assign(this, { address, send });
  }

  // Calls a function inside the page. It can use only its arguments.
  async run(code, ...values) {
    const { result, exceptionDetails } = await this.send("Runtime.evaluate", {
      expression: `(${code})(...${JSON.stringify(values)})`,
      awaitPromise: true,
      returnByValue: true,
    });
    if (exceptionDetails) throw Error(result.description);
    return result.value;
  }

  // Waits up to ten seconds for that function to give true, and says whether it did.
  async becomesTrue(code) {
    for (let tries = 0; tries < 100; tries++) {
      if (await this.run(code)) return true;
      await sleep(100);
    }
    return false;
  }

  // Opens the game with nothing saved.
  async open(width, height, { isPhone = false } = {}) {
    await this.send("Page.navigate", { url: "about:blank" });
    await this.send("Storage.clearDataForOrigin", { origin: new URL(this.address).origin, storageTypes: "all" });
    await this.send("Emulation.setDeviceMetricsOverride", { width, height, deviceScaleFactor: 1, mobile: isPhone });
    await this.send("Emulation.setTouchEmulationEnabled", { enabled: isPhone, maxTouchPoints: 5 });
    await this.send("Page.navigate", { url: this.address });
    if (!(await this.becomesTrue(() => !!document.querySelector("#courtyard")))) throw Error("The game didn't open");
    await this.drawn();
  }

  // Waits for a frame, and skips to the end of any fade that has begun.
  drawn() {
    return this.run(async () => {
      await new Promise((done) => requestAnimationFrame(() => requestAnimationFrame(done)));
      for (const fade of document.getAnimations()) fade.finish();
    });
  }

  // The theme is "light" or "dark" for high contrast, or "none".
  async setContrastTheme(theme) {
    const features = [
      { name: "forced-colors", value: theme === "none" ? "none" : "active" },
      { name: "prefers-color-scheme", value: theme === "light" ? "light" : "dark" },
    ];
    await this.send("Emulation.setEmulatedMedia", { features });
    await this.drawn();
  }

  async click(words) {
    await this.run((it) => [...document.querySelectorAll("button")].find((b) => b.innerText.includes(it)).click(), words);
    await this.drawn();
  }

  async pauseAt(tick) {
    const { x, y, width } = await this.box(".ruler .track");
    for (const type of ["mousePressed", "mouseReleased"]) {
      await this.send("Input.dispatchMouseEvent", { type, button: "left", x: x + (width * tick) / 600, y: y + 5 });
    }

    await this.drawn();
  }

  async setDial(name, value) {
    await this.run((label, setting) => {
      const dial = document.querySelector(`input[aria-label=${label}]`);
      dial.value = setting;
      dial.dispatchEvent(new Event("input", { bubbles: true }));
    }, name, value);
    await this.drawn();
  }

  async addThrow(tick, angle, strength) {
    await this.setDial("Moment", tick);
    await this.setDial("Angle", angle);
    await this.setDial("Strength", strength);
    await this.click("Add throw");
  }

  // The relative luminance of each pixel in part of the window, row by row.
  async luminances({ x, y, width, height }) {
    const clip = { x: Math.round(x), y: Math.round(y), width: Math.ceil(width), height: Math.ceil(height), scale: 1 };
    const { data } = await this.send("Page.captureScreenshot", { clip });
    return this.run(async (png) => {
      const image = await createImageBitmap(new Blob([Uint8Array.from(atob(png), (c) => c.charCodeAt(0))]));
      const pen = new OffscreenCanvas(image.width, image.height).getContext("2d");
      pen.drawImage(image, 0, 0);
      const bytes = pen.getImageData(0, 0, image.width, image.height).data;
      const linear = (at) => (bytes[at] <= 10 ? bytes[at] / 3294.6 : ((bytes[at] / 255 + 0.055) / 1.055) ** 2.4);
      return Array.from({ length: bytes.length / 4 }, (_, i) =>
        0.2126 * linear(4 * i) + 0.7152 * linear(4 * i + 1) + 0.0722 * linear(4 * i + 2));
    }, data);
  }

  box(selector) {
    return this.run((it) => document.querySelector(it).getBoundingClientRect().toJSON(), selector);
  }
}
