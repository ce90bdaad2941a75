// Opens the built page in Chromium, for the scripts in test/ to drive.
import { spawn } from "node:child_process";
import { mkdtempSync, readFileSync, rmSync } from "node:fs";
import { createServer } from "node:http";
import { tmpdir } from "node:os";
import { extname, join } from "node:path";

const { SITE, CHROME_PATH, CHROME, STET_NO_BROWSER_SANDBOX } = process.env;
const types = { ".html": "text/html", ".js": "text/javascript", ".wasm": "application/wasm" };
const server = createServer((request, response) => {
  const path = join(SITE, request.url === "/" ? "index.html" : request.url);
  try {
    const body = readFileSync(path);
    response.writeHead(200, { "content-type": types[extname(path)] ?? "text/plain" }).end(body);
  } catch {
    response.writeHead(404).end();
  }
}).listen(0, "127.0.0.1");

const profile = mkdtempSync(join(tmpdir(), "dice-"));
const flags = ["--headless", "--hide-scrollbars", "--remote-debugging-pipe", `--user-data-dir=${profile}`];
if (STET_NO_BROWSER_SANDBOX === "1") flags.push("--no-sandbox");
const chromium = spawn(CHROME_PATH ?? CHROME ?? "chromium", flags, {
  stdio: ["ignore", "ignore", "ignore", "pipe", "pipe"],
  timeout: 300_000,
});

// The script ends when Chromium does, and has failed unless it got to its last line.
process.exitCode = 1;
chromium.on("close", () => {
  server.close();
  rmSync(profile, { recursive: true, force: true, maxRetries: 5 });
});

const waiting = new Map();
let unread = "", sessionId;
chromium.stdio[4].setEncoding("utf8").on("data", chunk => {
  const messages = (unread + chunk).split("\0");
  unread = messages.pop();
  for (const text of messages) {
    const message = JSON.parse(text);
    waiting.get(message.id)?.(message);
  }
});

export async function send(method, params = {}) {
  const id = waiting.size + 1;
  chromium.stdio[3].write(JSON.stringify({ id, method, params, sessionId }) + "\0");
  const { result, error } = await new Promise(resolve => waiting.set(id, resolve));
  if (error || result.exceptionDetails) throw new Error(JSON.stringify(error ?? result));
  return result;
}

// Calls a function in the page.
export async function inPage(work, ...args) {
  const expression = `(${work})(...${JSON.stringify(args)})`;
  return (await send("Runtime.evaluate", { expression, awaitPromise: true, returnByValue: true })).result.value;
}

export const pause = ms => new Promise(resolve => setTimeout(resolve, ms));
export const texts = selector => inPage(selector => [...document.querySelectorAll(selector)].map(it => it.innerText), selector);

export function click(label) {
  return inPage(label => [...document.querySelectorAll("button")].find(it => (it.ariaLabel ?? it.innerText.trim()) === label).click(), label);
}

export async function waitForTheCopies() {
  while (!(await inPage(() => document.body?.innerText.includes("4,000 throws of copies")))) {
    await pause(200);
  }
}

export async function reload() {
  await inPage(() => document.querySelector(".shelf").remove());
  await send("Page.reload");
  while ((await texts(".shelf").catch(() => [])).length === 0) await pause(50);
}

// This leaves room for some hundreds of characters, which is enough for records and not for dice.
export function fillStorage() {
  return inPage(() => {
    localStorage.spare = "x".repeat(500);
    for (let size = 1 << 20, count = 0; size > 100; ) {
      try { localStorage.setItem(`filler${count++}`, "x".repeat(size)); } catch { size >>= 1; }
    }

    localStorage.removeItem("spare");
  });
}

export function makeRoom() {
  return inPage(() => Object.keys(localStorage).filter(key => key.startsWith("filler")).forEach(key => localStorage.removeItem(key)));
}

export function resize(width) {
  return send("Emulation.setDeviceMetricsOverride", { width, height: 1200, deviceScaleFactor: 1, mobile: false });
}

// Drags a spot in a die's close-up, which is given as if that were 290 pixels wide.
export async function drag(die, spot, right, down) {
  const box = await inPage(die => document.querySelector(`.${die} canvas`).getBoundingClientRect().toJSON(), die);
  const [x, y] = [box.x + (box.width * spot[0]) / 290, box.y + (box.height * spot[1]) / 290];
  for (const [type, moved] of [["mousePressed", 0], ["mouseMoved", 1], ["mouseReleased", 1]]) {
    const place = { x: x + right * moved, y: y + down * moved };
    await send("Input.dispatchMouseEvent", { type, ...place, button: "left", buttons: 1, clickCount: 1 });
  }
}

export const [top, left, right, beside] = [[145, 95], [125, 170], [190, 165], [145, 12]];

export function finish(faults) {
  for (const fault of faults) console.error(fault);
  chromium.kill();
  process.exitCode = faults.length > 0 ? 1 : 0;
}

const { targetId } = await send("Target.createTarget", { url: "about:blank" });
({ sessionId } = await send("Target.attachToTarget", { targetId, flatten: true }));
await resize(1280);
await send("Page.navigate", { url: `http://127.0.0.1:${server.address().port}/` });
