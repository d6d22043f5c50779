// Runs the built site in Chromium, for what a page test can't do. There the clock is simulated, the
// clipboard always works, and neither the canvases nor the window's focus can be lost.
import { spawn } from "node:child_process";
import { once } from "node:events";
import { mkdtempSync, readFileSync, rmSync } from "node:fs";
import { createServer } from "node:http";
import { tmpdir } from "node:os";
import { extname, join } from "node:path";

const site = process.env.SITE ?? "site/tmp/site";
export const headerHeight = 60;

export const times = (count, make) => Array.from({ length: count }, (_, i) => make(i));
const strokes = (count, size, point) =>
  times(count, (i) => ({ points: times(size, (n) => point(i, n)) }));

const wavy = (count, scale = 1) =>
  strokes(count, 101, (i, n) => {
    const x = 10 * n - 500;
    return { x: x * scale, y: Math.round(-250 + 3.4 * i + 12 * Math.sin(x / 40 + i)) * scale };
  });

export const skies = {
  "10 wavy lines": wavy(10),
  "149 short lines": strokes(149, 2, (i, n) => ({
    x: (i % 15) * 70 - 520 + 50 * n,
    y: Math.floor(i / 15) * 50 - 250,
  })),
  "149 wavy lines": wavy(149),
  "149 wavy lines, vast": wavy(149, 20),
  "149 scribbles of 1000 points": strokes(149, 1000, (i, n) => ({
    x: n - 500,
    y: Math.round(-250 + 3.4 * i) + (n % 2) * 6,
  })),
};

function serve() {
  const types = { ".html": "text/html", ".js": "text/javascript", ".svg": "image/svg+xml" };
  return createServer((request, response) => {
    const file = request.url === "/" ? "index.html" : request.url;
    try {
      const body = readFileSync(join(site, file));
      response.writeHead(200, { "content-type": types[extname(file)] ?? "text/plain" }).end(body);
    } catch {
      response.writeHead(404).end();
    }
  }).listen(0, "127.0.0.1");
}

// These put canvases in the GPU's process, even on a machine that has no GPU.
const gpuFlags = [
  "--enable-gpu",
  "--enable-gpu-rasterization",
  "--enable-unsafe-swiftshader",
  "--ignore-gpu-blocklist",
  "--use-angle=swiftshader",
  "--use-gl=angle",
];

// Returns the process, and a function that sends it a command of the DevTools protocol.
function launch(profile, hasGpu) {
  const flags = ["--headless", "--remote-debugging-pipe"];
  flags.push(...(hasGpu ? gpuFlags : ["--disable-gpu"]));
  if (process.env.STET_NO_BROWSER_SANDBOX === "1") flags.push("--no-sandbox");
  const chromium = spawn(
    process.env.CHROME_PATH ?? "chromium",
    [...flags, `--user-data-dir=${profile}`],
    { stdio: ["ignore", "ignore", "ignore", "pipe", "pipe"], timeout: 540_000 },
  );

  const waiting = new Map();
  let unread = "";
  chromium.stdio[4].setEncoding("utf8").on("data", (text) => {
    const messages = (unread + text).split("\0");
    unread = messages.pop();
    for (const message of messages.map((json) => JSON.parse(json))) {
      waiting.get(message.id)?.(message);
    }
  });

  const send = (method, params = {}, sessionId) =>
    new Promise((resolve, reject) => {
      const id = waiting.size + 1;
      waiting.set(id, ({ result, error }) => (error ? reject(Error(error.message)) : resolve(result)));
      chromium.stdio[3].write(JSON.stringify({ id, method, params, sessionId }) + "\0");
    });

  return { chromium, send };
}

// This runs in the page, before its own script. The page then only has the frames that it's given.
function takeOverFrames(migration, frameRate) {
  localStorage.setItem("migration", JSON.stringify(migration));
  const realFrame = requestAnimationFrame.bind(window);
  const waiting = [];
  let now = 0;
  window.requestAnimationFrame = (callback) => waiting.push(callback);
  window.pass = async (seconds) => {
    for (let frame = 0; frame < Math.round(seconds * frameRate); frame++) {
      now += 1000 / frameRate;
      await new Promise(realFrame);
      for (const callback of waiting.splice(0)) callback(now);
      await new Promise((painted) => setTimeout(painted));
    }
  };
}

// Opens the page with a drawing saved, in a process of its own, and watches it for a second.
export async function openPage(send, address, drawing, options = {}) {
  const { frameRate = 10, motion = "no-preference", prelude = "" } = options;
  const { browserContextId } = await send("Target.createBrowserContext");
  const { targetId } = await send("Target.createTarget", { url: "about:blank", browserContextId });
  const { sessionId } = await send("Target.attachToTarget", { targetId, flatten: true });
  const tab = (method, params) => send(method, params, sessionId);
  const run = async (expression) =>
    (await tab("Runtime.evaluate", { expression, awaitPromise: true, returnByValue: true }))
      .result.value;
  const page = {
    run,
    pass: (seconds) => run(`window.pass?.(${seconds})`),
    tally: () => run(`document.querySelector(".tally")?.textContent`),
    saved: () => run(`localStorage.getItem("migration")`),
    frame: () => run(`document.querySelector(".frame")?.getBoundingClientRect().toJSON()`),
    click: (label) => run(`document.querySelector('[aria-label="${label}"]').click()`),
    point: (type, x, y) =>
      tab("Input.dispatchMouseEvent", { type, x, y: y + headerHeight, button: "left" }),
    clock: async () => {
      const { metrics } = await tab("Performance.getMetrics");
      return Math.round(metrics.find(({ name }) => name === "ThreadTime").value * 1000);
    },
    close: () => send("Target.disposeBrowserContext", { browserContextId }),
  };

  const migration = { stops: [{ place: "greenland", strokes: drawing }], at: 0 };
  const source = `(${takeOverFrames})(${JSON.stringify(migration)}, ${frameRate}); ${prelude}`;
  const size = { width: 1280, height: 800, deviceScaleFactor: 1, mobile: false };
  await tab("Page.enable");
  await tab("Performance.enable");
  await tab("Page.addScriptToEvaluateOnNewDocument", { source });
  await tab("Emulation.setDeviceMetricsOverride", size);
  await tab("Emulation.setEmulatedMedia", {
    features: [{ name: "prefers-reduced-motion", value: motion }],
  });
  await tab("Page.navigate", { url: address });

  // No frame passes until the page has loaded, so that it always gets the same ones.
  while (!(await page.tally())) await new Promise((resolve) => setTimeout(resolve, 10));
  while (drawing.length > 0 && !(await page.tally()).includes("strokes")) await page.pass(0.1);
  page.firstFrame = await page.clock();
  await page.pass(1);
  return page;
}

export async function write(page, words) {
  await page.click("Type words");
  await page.pass(0.1);
  await page.run(`{
    const field = document.querySelector("dialog input");
    field.value = ${JSON.stringify(words)};
    field.dispatchEvent(new Event("input", { bubbles: true }));
  }`);
  await page.pass(0.1);
  await page.run(`document.querySelector("dialog .primary").click()`);
  await page.pass(0.1);
}

// Does some work with a browser, and the address of the site.
export async function withBrowser(work, { hasGpu = false } = {}) {
  // The server alone mustn't keep this waiting, if Chromium dies.
  const server = serve().unref();
  await once(server, "listening");
  const profile = mkdtempSync(join(tmpdir(), "terns-"));
  const { chromium, send } = launch(profile, hasGpu);
  try {
    await work(send, `http://127.0.0.1:${server.address().port}/`);
  } finally {
    server.close();
    send("Browser.close");
    await once(chromium, "exit");
    rmSync(profile, { recursive: true, force: true, maxRetries: 5 });
  }
}
