// Drives the built page in Chromium, for what no step of a page test can do.
import assert from "node:assert/strict";
import { spawn, spawnSync } from "node:child_process";
import { once } from "node:events";
import fs from "node:fs";
import http from "node:http";
import os from "node:os";
import path from "node:path";
import { setTimeout as sleep } from "node:timers/promises";

const { CHROME, CHROME_PATH, SITE } = process.env;
const chromium = [CHROME, CHROME_PATH, "chromium", "chromium-browser", "google-chrome"].find(
  name => name && spawnSync(name, ["--version"]).status === 0,
);
assert(chromium, "this test needs Chromium");

const types = { ".html": "text/html", ".js": "text/javascript", ".css": "text/css" };
const server = http.createServer((request, response) => {
  const file = path.join(SITE, request.url === "/" ? "index.html" : request.url);
  if (!fs.existsSync(file)) return response.writeHead(404).end();
  response.setHeader("content-type", types[path.extname(file)] ?? "application/octet-stream");
  response.end(fs.readFileSync(file));
});
await once(server.listen(0, "127.0.0.1").unref(), "listening");

// The first turn of the usual solo game.
export const solo = { open_bag: "HTEMABCEEQUSSEYA" };

const flags = ["--headless", "--no-sandbox", "--remote-debugging-pipe"];

// Only a canvas that the GPU draws can be lost, so these give Chromium a GPU in software.
const gpuFlags = [
  "--use-angle=swiftshader",
  "--enable-unsafe-swiftshader",
  "--ignore-gpu-blocklist",
  "--enable-gpu-rasterization",
];

// Gives `steps` the page, open on these turns in a browser of its own.
export async function withPage({ turns, hasGpu = false }, steps) {
  const folder = fs.mkdtempSync(path.join(os.tmpdir(), "crossword-"));
  const graphics = hasGpu ? gpuFlags : ["--disable-gpu"];
  const browser = spawn(chromium, [...flags, ...graphics, `--user-data-dir=${folder}/profile`], {
    stdio: ["ignore", "ignore", "ignore", "pipe", "pipe"],
    timeout: 300_000,
  });
  const closed = once(browser, "close");
  const send = connect(browser);
  try {
    await send("Browser.setDownloadBehavior", { behavior: "allow", downloadPath: folder });
    const { targetId } = await send("Target.createTarget", { url: "about:blank" });
    const { sessionId } = await send("Target.attachToTarget", { targetId, flatten: true });
    const page = new Page(send, sessionId, folder);
    await page.open(turns);
    return await steps(page);
  } finally {
    send("Browser.close");
    await closed;
    await fs.promises.rm(folder, { recursive: true, maxRetries: 10 });
  }
}

// Returns a function that makes one call of DevTools.
function connect(browser) {
  const waiting = [];
  let unread = "";
  browser.stdio[4].setEncoding("utf8").on("data", chunk => {
    const messages = (unread + chunk).split("\0");
    unread = messages.pop();
    for (const reply of messages.map(text => JSON.parse(text))) waiting[reply.id]?.(reply);
  });

  return async (method, params = {}, sessionId) => {
    const reply = await new Promise(resolve => {
      const id = waiting.push(resolve) - 1;
      browser.stdio[3].write(`${JSON.stringify({ id, method, params, sessionId })}\0`);
    });
    assert(!reply.error, `${method}: ${reply.error?.message}`);
    return reply.result;
  };
}

export async function until(what, condition) {
  for (const deadline = Date.now() + 30_000; !(await condition()); await sleep(50)) {
    assert(Date.now() < deadline, `gave up waiting for ${what}`);
  }
}

class Page {
  constructor(send, sessionId, downloads) {
    Object.assign(this, { send, sessionId, downloads });
  }

  call(method, params) { return this.send(method, params, this.sessionId); }

  // Runs a function in the page, where `board` is the canvas.
  async run(code, ...values) {
    const expression = `(${code})(...${JSON.stringify(values)})`;
    const ran = await this.call("Runtime.evaluate", { expression, awaitPromise: true, returnByValue: true });
    assert(!ran.exceptionDetails, ran.exceptionDetails?.exception?.description);
    return ran.result.value;
  }

  async open(turns) {
    await this.call("Page.enable");
    await this.call("Emulation.setDeviceMetricsOverride", { width: 760, height: 400, deviceScaleFactor: 1, mobile: false });
    await this.call("Emulation.setEmulatedMedia", { features: [{ name: "prefers-reduced-motion", value: "reduce" }] });
    const source = `localStorage.blanket = ${JSON.stringify(JSON.stringify({ turns }))}`;
    await this.call("Page.addScriptToEvaluateOnNewDocument", { source });
    await this.call("Page.navigate", { url: `http://127.0.0.1:${server.address().port}/` });
    await until("the page", () => this.run(() => "board" in window));
    await this.run(() => board.focus());
  }

  async press(...keys) {
    for (const key of keys) {
      for (const type of ["keyDown", "keyUp"]) await this.call("Input.dispatchKeyEvent", { type, key });
      await this.letViewMove();
    }
  }

  // With reduced motion, a glide is over in three frames.
  letViewMove() {
    return this.run(async () => {
      for (let frame = 0; frame < 4; frame++) await new Promise(requestAnimationFrame);
    });
  }

  async drag(from, to) {
    const box = await this.run(() => board.getBoundingClientRect().toJSON());
    for (const [type, share] of [["mousePressed", from], ["mouseMoved", to], ["mouseReleased", to]]) {
      const [x, y] = [box.x + box.width * share, box.y + box.height / 2];
      await this.call("Input.dispatchMouseEvent", { type, x, y, button: "left" });
    }
  }

  text(selector) { return this.run(selector => document.querySelector(selector).textContent, selector); }

  // The save, the page's words and the cursor.
  state() { return this.run(() => [localStorage.blanket, document.body.innerText, board.ariaLabel]); }

  // The disk as a PNG, once it has stopped changing.
  async diskAtRest() {
    let disk;
    await until("the disk to rest", async () => {
      const earlier = disk;
      await this.letViewMove();
      await sleep(400);
      disk = await this.run(() => board.toDataURL());
      return disk === earlier;
    });
    return disk;
  }

  // Returns the disk as it is two seconds after the browser gives the canvas back.
  async restartGraphics() {
    await this.run(() => {
      window.restored = new Promise(resolve => board.addEventListener("contextrestored", resolve));
    });
    await this.send("Browser.crashGpuProcess");
    await this.run(() => restored);
    await sleep(2000);
    return this.run(() => board.toDataURL());
  }

  async savePicture() {
    const file = path.join(this.downloads, "ever-ruffling-crossword.png");
    fs.rmSync(file, { force: true });
    await this.run(() => document.querySelector("[aria-label='Save a picture']").click());
    await until("the picture", () => fs.existsSync(file) && fs.statSync(file).size > 0);
    return `data:image/png;base64,${fs.readFileSync(file, "base64")}`;
  }

  async expectSame(what, picture, expected) {
    const differing = await this.run(async (...pictures) => {
      const [a, b] = await Promise.all(pictures.map(async picture => {
        const bytes = Uint8Array.from(atob(picture.split(",")[1]), byte => byte.charCodeAt(0));
        const image = await createImageBitmap(new Blob([bytes]));
        const pen = new OffscreenCanvas(image.width, image.height).getContext("2d", { willReadFrequently: true });
        pen.drawImage(image, 0, 0);
        return new Uint32Array(pen.getImageData(0, 0, image.width, image.height).data.buffer);
      }));
      if (!b.some(pixel => pixel !== 0)) throw new Error("the disk was blank to begin with");
      return b.filter((pixel, at) => pixel !== a[at]).length;
    }, picture, expected);
    assert.equal(differing, 0, `${what} differs in ${differing} pixels`);
  }
}
