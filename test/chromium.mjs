// Shows the built site in Chromium, for what a page test can't set up or see.
import { spawn, spawnSync } from "node:child_process";
import { once } from "node:events";
import fs from "node:fs";
import http from "node:http";
import os from "node:os";
import path from "node:path";
import { setTimeout as sleep } from "node:timers/promises";

const types = { ".html": "text/html", ".js": "text/javascript", ".css": "text/css" };

async function serve(site) {
  const server = http.createServer((request, response) => {
    const file = path.join(site, request.url === "/" ? "index.html" : request.url);
    if (!fs.existsSync(file)) return response.writeHead(404).end();
    response.writeHead(200, { "content-type": types[path.extname(file)] ?? "text/plain" });
    response.end(fs.readFileSync(file));
  });

  await once(server.listen(0, "127.0.0.1"), "listening");
  return server;
}

function launch(profile) {
  const names = [process.env.CHROME, process.env.CHROME_PATH, "chromium", "google-chrome"];
  const program = names.find(name => name && spawnSync(name, ["--version"]).status === 0);
  if (!program) throw new Error("Chromium wasn't found. Put it on the PATH, or set CHROME_PATH.");

  // Its sandbox won't start in most containers, and it only loads this site.
  const flags = ["--headless", "--no-sandbox", "--remote-debugging-pipe", `--user-data-dir=${profile}`];
  return spawn(program, flags, { stdio: ["ignore", "ignore", "ignore", "pipe", "pipe"] });
}

// Gives a function that sends a command of the DevTools protocol, and waits for its result.
function connect(browser) {
  const waiting = [];
  let unread = "";
  browser.stdio[4].setEncoding("utf8").on("data", text => {
    const messages = (unread + text).split("\0");
    unread = messages.pop();
    for (const reply of messages.map(message => JSON.parse(message))) waiting[reply.id]?.(reply);
  });

  return (method, params, sessionId) => new Promise((resolve, reject) => {
    const count = waiting.push(({ error, result }) =>
      error ? reject(new Error(`${method}: ${error.message}`)) : resolve(result));
    browser.stdio[3].write(JSON.stringify({ id: count - 1, method, params, sessionId }) + "\0");
  });
}

class Tab {
  constructor(send, address) {
    this.send = send;
    this.address = address;
  }

  // Calls a function inside the page.
  async run(code, ...values) {
    const expression = `(${code})(...${JSON.stringify(values)})`;
    const { result, exceptionDetails } =
      await this.send("Runtime.evaluate", { expression, awaitPromise: true, returnByValue: true });
    if (exceptionDetails) throw new Error(result.description);
    return result.value;
  }

  // Opens a saved game, with nothing in motion. `theme` is "ordinary", or else "light" or "dark" for
  // forced colors.
  async open(game, theme, width) {
    const media = {
      "prefers-reduced-motion": "reduce",
      "forced-colors": theme === "ordinary" ? "none" : "active",
      "prefers-color-scheme": theme === "light" ? "light" : "dark",
    };

    const features = Object.entries(media).map(([name, value]) => ({ name, value }));
    await this.send("Emulation.setEmulatedMedia", { features });
    await this.send("Emulation.setDeviceMetricsOverride", { width, height: 1800, deviceScaleFactor: 1, mobile: false });
    await this.load();
    await this.run(saved => localStorage.setItem("expedition", saved), JSON.stringify(game));
    await this.load();
  }

  async load() {
    await this.run(() => { window.isOld = true; });
    await this.send("Page.navigate", { url: this.address });
    const isPainted = () => !window.isOld && document.querySelector("#head")?.hasAttribute("width");
    while (!await this.run(isPainted)) await sleep(20);
    await this.settle();
  }

  settle() {
    return this.run(async () => {
      for (let frame = 0; frame < 4; frame++) await new Promise(requestAnimationFrame);
      await Promise.allSettled(document.getAnimations().map(animation => animation.finished));
    });
  }

  boxes(selector) {
    return this.run(selector =>
      [...document.querySelectorAll(selector)].map(it => it.getBoundingClientRect().toJSON()), selector);
  }

  // What's on the screen in each box, as a list of colors and the share of the box that each has.
  // The commonest is first.
  async colorsIn(boxes) {
    const { data } = await this.send("Page.captureScreenshot", {});
    return this.run(async (png, boxes) => {
      const picture = await createImageBitmap(new Blob([Uint8Array.from(atob(png), c => c.charCodeAt(0))]));
      const pen = new OffscreenCanvas(picture.width, picture.height).getContext("2d");
      pen.drawImage(picture, 0, 0);
      return boxes.map(({ x, y, width, height }) => {
        const { data } = pen.getImageData(...[x, y, width, height].map(Math.round));
        const counts = new Map();
        for (const pixel of new Uint32Array(data.buffer)) counts.set(pixel, (counts.get(pixel) ?? 0) + 1);
        return [...counts].sort((a, b) => b[1] - a[1]).map(([pixel, count]) =>
          ({ color: [0, 8, 16].map(shift => pixel >> shift & 255), share: 4 * count / data.length }));
      });
    }, data, boxes);
  }
}

export async function withTab(steps) {
  const server = await serve(process.env.SITE);
  const profile = fs.mkdtempSync(path.join(os.tmpdir(), "glaciers-"));
  const browser = launch(profile);
  const send = connect(browser);

  // With its pipe closed, Chromium ends too.
  setTimeout(() => { throw new Error("Chromium took too long."); }, 300_000).unref();
  try {
    const { targetId } = await send("Target.createTarget", { url: "about:blank" });
    const { sessionId } = await send("Target.attachToTarget", { targetId, flatten: true });
    const address = `http://127.0.0.1:${server.address().port}/`;
    await steps(new Tab((method, params) => send(method, params, sessionId), address));
  } finally {
    send("Browser.close", {});
    await once(browser, "exit");
    server.close();
    fs.rmSync(profile, { recursive: true, force: true, maxRetries: 10 });
  }
}
