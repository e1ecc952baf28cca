#!/usr/bin/env node
// Crashes Chromium's graphics process, and checks that the pictures come back. A page test can send
// the events of a lost canvas, but only a real reset wipes the canvas and its pen.
import assert from "node:assert/strict";
import { spawn } from "node:child_process";
import { once } from "node:events";
import fs from "node:fs";
import http from "node:http";
import os from "node:os";
import path from "node:path";
import { setTimeout as sleep } from "node:timers/promises";

const { SITE, CHROME_PATH = "chromium" } = process.env;

const types = { ".html": "text/html", ".js": "text/javascript", ".css": "text/css" };
const server = http.createServer((request, response) => {
  const file = path.join(SITE, request.url === "/" ? "index.html" : request.url);
  if (!fs.existsSync(file)) return response.writeHead(404).end();
  response.setHeader("content-type", types[path.extname(file)] ?? "application/octet-stream");
  response.end(fs.readFileSync(file));
});

// A clockwise tally with a curve, so that its results have a replay.
const tally = (spin, answers) => ({ spin, answers, finished_sessions: 0, session_start: 0 });
const speeds = Object.entries({ at_once: 82, short: 50, medium: 34, long: 10 });
const answers = speeds.flatMap(([wait, speed]) => [
  { spin: "clockwise", wait, drift: -speed - 2, seen: "shrinking" },
  { spin: "clockwise", wait, drift: -speed + 2, seen: "swelling" },
]);
const notebook = JSON.stringify({
  clockwise: tally("clockwise", answers),
  counterclockwise: tally("counterclockwise", []),
});

// This runs in the page, before the page's own code.
function addProbes(saved) {
  localStorage.setItem("notebook", saved);
  const canvases = () => [...document.querySelectorAll("canvas")];
  const restored = new Set();
  addEventListener("contextrestored", (event) => restored.add(event.target), true);
  window.areAllRestored = () => canvases().every((canvas) => restored.has(canvas));
  window.press = (label) => {
    const buttons = [...document.querySelectorAll("button")];
    const button = buttons.find((it) => (it.ariaLabel ?? it.textContent.trim()) === label);
    button?.click();
    return button !== undefined;
  };

  // Reading a canvas's own pixels would move it off the GPU, so this reads a small copy.
  window.thumbnails = () => canvases().map((canvas) => {
    const pen = new OffscreenCanvas(32, 32).getContext("2d", { willReadFrequently: true });
    pen.drawImage(canvas, 0, 0, 32, 32);
    return [...pen.getImageData(0, 0, 32, 32).data];
  });
}

async function until(what, condition) {
  for (let tries = 0; tries < 200; tries++) {
    if (await condition()) return;
    await sleep(100);
  }
  assert.fail(`Gave up waiting until ${what}.`);
}

// Each use gets its own browser, since Chromium gives up on a GPU that keeps crashing.
async function inChromium({ isMotionReduced }, use) {
  const profile = fs.mkdtempSync(path.join(os.tmpdir(), "snake-"));
  const chromium = spawn(CHROME_PATH, [
    "--headless", "--no-sandbox", "--remote-debugging-pipe", `--user-data-dir=${profile}`,
    "--enable-gpu", "--use-gl=angle", "--use-angle=swiftshader", "--ignore-gpu-blocklist",
    "--enable-gpu-rasterization", ...(isMotionReduced ? ["--force-prefers-reduced-motion"] : []),
  ], { stdio: ["ignore", "ignore", "ignore", "pipe", "pipe"], timeout: 120_000 });
  const exited = once(chromium, "exit");

  const waiting = [];
  let received = "";
  chromium.stdio[4].on("data", (data) => {
    const messages = (received + data).split("\0");
    received = messages.pop();
    for (const message of messages.map((text) => JSON.parse(text))) waiting[message.id]?.(message);
  });
  const send = (method, params, sessionId) => new Promise((resolve, reject) => {
    const id = waiting.push(({ result, error }) => error ? reject(error) : resolve(result)) - 1;
    chromium.stdio[3].write(JSON.stringify({ id, method, params, sessionId }) + "\0");
  });

  try {
    const { targetId } = await send("Target.createTarget", { url: "about:blank" });
    const { sessionId } = await send("Target.attachToTarget", { targetId, flatten: true });
    const source = `(${addProbes})(${JSON.stringify(notebook)})`;
    await send("Page.enable", {}, sessionId);
    await send("Page.addScriptToEvaluateOnNewDocument", { source }, sessionId);
    await send("Page.navigate", { url: `http://127.0.0.1:${server.address().port}/` }, sessionId);
    const run = async (expression) =>
      (await send("Runtime.evaluate", { expression, returnByValue: true }, sessionId)).result.value;
    await use({
      run,
      press: (label) => until(`"${label}" shows`, () => run(`press("${label}")`)),
      resetGraphics: async () => {
        await send("Browser.crashGpuProcess");
        await until("the browser has restored its canvases", () => run("areAllRestored()"));
      },
    });
  } finally {
    send("Browser.close");
    await exited;
    fs.rmSync(profile, { recursive: true, force: true, maxRetries: 5 });
  }
}

// The mean difference between two thumbnails' channels, out of 255.
const difference = (one, other) =>
  one.reduce((sum, value, at) => sum + Math.abs(value - other[at]), 0) / one.length;
const isPainted = (thumbnail) => thumbnail.some((value) => value > 0);

async function paintedThumbnails(page) {
  await until("every canvas is painted", async () => {
    const thumbnails = await page.run("thumbnails()");
    return thumbnails?.length > 0 && thumbnails.every(isPainted);
  });
  await sleep(500);
  return page.run("thumbnails()");
}

async function comesBackUnchanged(page) {
  const before = await paintedThumbnails(page);
  await page.resetGraphics();
  await until("every canvas looks as it did", async () =>
    (await page.run("thumbnails()")).every((after, at) => difference(after, before[at]) < 1));
}

const checks = {
  "the first screen, with less motion": () =>
    inChromium({ isMotionReduced: true }, comesBackUnchanged),

  "the first screen, turning": () => inChromium({}, async (page) => {
    // The radiator stands still, and has the bottom six rows to itself.
    const radiator = (thumbnail) => thumbnail.slice(26 * 32 * 4);
    const [before] = await paintedThumbnails(page);
    await page.resetGraphics();
    const [after] = await paintedThumbnails(page);
    assert.ok(difference(radiator(after), radiator(before)) < 1, "The radiator has moved.");
    await until("the snake turns", async () =>
      difference((await page.run("thumbnails()"))[0], after) > 1);
  }),

  "the results, with the replay paused": () => inChromium({}, async (page) => {
    await page.press("Clockwise results");
    await sleep(1000);  // The halves differ by now.
    await page.press("Pause the replay");
    await comesBackUnchanged(page);
  }),
};

// Without `unref`, the server would keep this waiting for a browser that has died.
await once(server.listen(0, "127.0.0.1"), "listening");
server.unref();
for (const [name, check] of Object.entries(checks)) {
  try {
    await check();
    console.log(`ok: ${name}`);
  } catch (error) {
    console.log(`FAILED: ${name}: ${error.message}`);
    process.exitCode = 1;
  }
}
server.close();
server.closeAllConnections();
