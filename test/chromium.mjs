// Opens the built site in Chromium, for what a page test can't make the browser do.
import { spawn } from "node:child_process";
import { once } from "node:events";
import { existsSync, mkdtempSync, readFileSync, rmSync } from "node:fs";
import { createServer } from "node:http";
import { tmpdir } from "node:os";
import { delimiter, join } from "node:path";

const flags = [
  "--headless",
  "--remote-debugging-pipe",
  "--disable-background-networking",

  // Chromium won't start as root without this.
  ...(process.getuid() === 0 ? ["--no-sandbox"] : []),
];

// These put the canvases on a GPU that's drawn in software, and keep them there after a crash.
const gpuFlags = [
  "--use-angle=swiftshader",
  "--ignore-gpu-blocklist",
  "--enable-unsafe-swiftshader",
  "--disable-gpu-process-crash-limit",
];

function findChromium() {
  const names = ["chromium", "chromium-browser", "google-chrome"];
  const folders = process.env.PATH.split(delimiter);
  const onPath = names.flatMap((name) => folders.map((folder) => join(folder, name)));
  const found = process.env.CHROME || process.env.CHROME_PATH || onPath.find(existsSync);
  if (!found) throw new Error("Chromium isn't on PATH, and CHROME_PATH isn't set");
  return found;
}

function serve(site) {
  return createServer((request, response) => {
    const { pathname } = new URL(request.url, "http://127.0.0.1");
    const file = join(site, pathname === "/" ? "index.html" : pathname);
    if (!existsSync(file)) return response.writeHead(404).end();
    const type = file.endsWith(".js") ? "text/javascript" : "text/html";
    response.writeHead(200, { "content-type": type }).end(readFileSync(file));
  }).listen(0, "127.0.0.1");
}

// Returns a function that sends a DevTools command, and waits for its answer.
function connect(browser) {
  const [commands, answers] = browser.stdio.slice(3);
  const waiting = new Map();
  let sent = 0;
  let unread = "";
  answers.setEncoding("utf8").on("data", (chunk) => {
    const messages = (unread + chunk).split("\0");
    unread = messages.pop();
    for (const { id, result, error } of messages.map((text) => JSON.parse(text))) {
      if (error) waiting.get(id).reject(new Error(error.message));
      else waiting.get(id)?.resolve(result);
    }
  });

  return (method, params, sessionId) =>
    new Promise((resolve, reject) => {
      waiting.set(++sent, { resolve, reject });
      commands.write(JSON.stringify({ id: sent, method, params, sessionId }) + "\0");
    });
}

// Runs `steps` in a new browser, whose tab has `prepare` called in it before the page's own script.
export async function withTab({ width, height, pixelRatio, hasGpu }, prepare, steps) {
  const server = serve(process.env.SITE);
  await once(server, "listening");
  const profile = mkdtempSync(join(tmpdir(), "chromium-"));
  const graphics = hasGpu ? gpuFlags : ["--disable-gpu"];
  const browser = spawn(findChromium(), [...flags, ...graphics, `--user-data-dir=${profile}`], {
    stdio: ["ignore", "ignore", "pipe", "pipe", "pipe"],
    timeout: 300_000,
  });

  // Chromium's helpers outlive it, and may still write to the profile. They share its standard
  // error, so with that as a pipe, "close" waits for them too.
  browser.stderr.resume();
  const closed = once(browser, "close");
  const toBrowser = connect(browser);

  async function run() {
    const { targetId } = await toBrowser("Target.createTarget", { url: "about:blank" });
    const { sessionId } = await toBrowser("Target.attachToTarget", { targetId, flatten: true });
    const send = (method, params) => toBrowser(method, params, sessionId);
    await send("Page.enable");
    await send("Emulation.setDeviceMetricsOverride", {
      width, height, deviceScaleFactor: pixelRatio, mobile: false,
    });

    // The picture then stands still, so two of them can be compared.
    await send("Emulation.setEmulatedMedia", {
      features: [{ name: "prefers-reduced-motion", value: "reduce" }],
    });
    await send("Page.addScriptToEvaluateOnNewDocument", { source: `(${prepare})()` });
    await send("Page.navigate", { url: `http://127.0.0.1:${server.address().port}/` });
    await steps(new Tab(send, toBrowser));
  }

  try {
    await Promise.race([run(), closed.then(() => Promise.reject(new Error("Chromium stopped")))]);
  } finally {
    browser.kill();
    await closed;
    server.close();
    rmSync(profile, { recursive: true, force: true, maxRetries: 10 });
  }
}

class Tab {
  constructor(send, toBrowser) {
    Object.assign(this, { send, toBrowser });
  }

  // Calls a function in the page.
  async ask(question, ...values) {
    const { result, exceptionDetails } = await this.send("Runtime.evaluate", {
      expression: `(${question})(...${JSON.stringify(values)})`,
      awaitPromise: true,
      returnByValue: true,
    });
    if (exceptionDetails) throw new Error(result.description);
    return result.value;
  }

  async until(question, ...values) {
    const deadline = Date.now() + 60_000;
    while (!(await this.ask(question, ...values))) {
      if (Date.now() > deadline) throw new Error(`this never became true: ${question}`);
      await new Promise((resolve) => setTimeout(resolve, 50));
    }
  }

  async frames(count) {
    for (let frame = 0; frame < count; frame++) {
      await this.ask(() => new Promise(requestAnimationFrame));
    }
  }

  async click(x, y) {
    for (const type of ["mousePressed", "mouseReleased"]) {
      await this.send("Input.dispatchMouseEvent", { type, x, y, button: "left", clickCount: 1 });
    }
  }

  async press(key) {
    for (const type of ["keyDown", "keyUp"]) {
      await this.send("Input.dispatchKeyEvent", { type, key });
    }
  }

  crashGpu() {
    return this.toBrowser("Browser.crashGpuProcess");
  }
}
