#!/usr/bin/env node
// Restarts Chromium's GPU process on each screen, as a driver's reset would, and then looks at every
// canvas. A page test can't do that, so this drives Chromium itself.
import assert from "node:assert/strict";
import { spawn } from "node:child_process";
import { once } from "node:events";
import { mkdtemp, readFile, rm } from "node:fs/promises";
import { createServer } from "node:http";
import { tmpdir } from "node:os";
import { extname, join } from "node:path";
import { setTimeout as sleep } from "node:timers/promises";

const types = { ".html": "text/html", ".js": "text/javascript", ".css": "text/css" };
const server = createServer(async (request, response) => {
  const { pathname } = new URL(request.url, "http://site");
  const file = join(process.env.SITE, pathname === "/" ? "index.html" : pathname);
  const body = await readFile(file).catch(() => null);
  response.writeHead(body ? 200 : 404, { "content-type": types[extname(file)] ?? "" }).end(body);
}).listen(0, "127.0.0.1");
await once(server, "listening");

// These flags give the canvas a GPU to lose, even on a machine that has none.
const profile = await mkdtemp(join(tmpdir(), "graphics-reset-"));
const chromium = spawn(
  process.env.CHROME_PATH || process.env.CHROME || "chromium",
  [
    "--headless", "--no-sandbox", "--remote-debugging-pipe", `--user-data-dir=${profile}`,
    "--window-size=1000,700", "--enable-gpu", "--ignore-gpu-blocklist", "--use-angle=swiftshader",
    "--enable-unsafe-swiftshader", "--enable-gpu-rasterization", "--disable-gpu-process-crash-limit",
    "--disable-background-networking", "about:blank",
  ],
  { stdio: ["ignore", "ignore", "ignore", "pipe", "pipe"], timeout: 240_000 },
);

// Chromium is stopped when its time is up, which ends any wait that would never have ended.
const exited = once(chromium, "exit");
const awaited = new Map();
let lastId = 0, unread = "";
chromium.stdio[4].setEncoding("utf8").on("data", (chunk) => {
  const messages = (unread + chunk).split("\0");
  unread = messages.pop();
  for (const message of messages.map((text) => JSON.parse(text))) awaited.get(message.id)?.(message);
});

async function send(method, params = {}, sessionId) {
  const id = ++lastId;
  chromium.stdio[3].write(JSON.stringify({ id, method, params, sessionId }) + "\0");
  const { result, error } = await Promise.race([
    new Promise((resolve) => awaited.set(id, resolve)),
    exited.then(() => ({ error: `Chromium ended during ${method}` })),
  ]);
  assert.equal(error, undefined);
  return result;
}

let session;

// Runs a function in the page, and returns what it does.
async function inPage(action, ...values) {
  const expression = `(${action})(...${JSON.stringify(values)})`;
  const options = { expression, awaitPromise: true, returnByValue: true };
  const { result, exceptionDetails } = await send("Runtime.evaluate", options, session);
  assert.equal(exceptionDetails, undefined);
  return result.value;
}

async function press(...labels) {
  for (const label of labels) {
    await inPage(async (label) => {
      const find = () => [...document.querySelectorAll("button")]
        .find((button) => (button.ariaLabel ?? button.textContent).includes(label));
      while (!find()) await new Promise(requestAnimationFrame);
      find().click();
    }, label);
    await sleep(600);
  }
}

// Each canvas's mean red, green, blue and opacity, and whether it has no gaps. This reads a copy,
// since Chromium takes a canvas off the GPU once its pixels have been read.
const lookAtCanvases = () => inPage(async () => {
  for (let frame = 0; frame < 2; frame++) await new Promise(requestAnimationFrame);
  return [...document.querySelectorAll("canvas")].map((canvas) => {
    const [width, height] = [canvas.width - 1, canvas.height - 1];
    const copy = new OffscreenCanvas(width, height).getContext("2d", { willReadFrequently: true });
    copy.drawImage(canvas, 0, 0);
    const { data } = copy.getImageData(0, 0, width, height);
    const mean = [0, 0, 0, 0];
    data.forEach((value, i) => (mean[i % 4] += value / (width * height)));
    return { mean, isSolid: data.every((value, i) => i % 4 < 3 || value === 255) };
  });
});

// Returns a second after the browser has given the kitchen's canvas back.
async function resetGraphics() {
  await inPage(() => {
    const kitchen = document.querySelector("#kitchen");
    window.restored = new Promise((resolve) => (kitchen.oncontextrestored = resolve));
  });
  await send("Browser.crashGpuProcess");
  await inPage(async () => void (await window.restored));
  await sleep(1000);
}

// Things move between the two looks, which shifts a mean a little. A kitchen with no gaps has been
// painted over from edge to edge, and so shows no trails.
async function expectSameAfterReset(screen) {
  const before = await lookAtCanvases();
  await resetGraphics();
  const after = await lookAtCanvases();
  assert.ok(after[0].isSolid, `${screen}: the kitchen has gaps`);
  before.forEach(({ mean }, canvas) => {
    const isAlike = mean.every((value, i) => Math.abs(value - after[canvas].mean[i]) < 8);
    assert.ok(isAlike, `${screen}: canvas ${canvas} was ${mean}, and is ${after[canvas].mean}`);
  });
}

const secondsLeft = () => inPage(() => document.querySelector("progress").value);

try {
  const { targetId } = await send("Target.createTarget", { url: "about:blank" });
  session = (await send("Target.attachToTarget", { targetId, flatten: true })).sessionId;
  await send("Page.navigate", { url: `http://127.0.0.1:${server.address().port}/` }, session);

  // Between them, these screens have every canvas that the page makes.
  await press("Start over");
  await expectSameAfterReset("the offer of broods");
  await press("The Three Pairs", "Begin the day", "Pause");
  await expectSameAfterReset("a pause");
  await press("Tuck them in", "End the day");
  await expectSameAfterReset("an evening");

  await press("On to morning", "Begin the day");
  while ((await secondsLeft()) > 117) await sleep(200);
  const left = await secondsLeft();
  await expectSameAfterReset("day 2");
  assert.ok((await secondsLeft()) <= left, "the day began again");
  while ((await secondsLeft()) === left) await sleep(200);
} finally {
  chromium.kill();
  await exited;
  server.close();
  await rm(profile, { recursive: true, force: true, maxRetries: 5 });
}
