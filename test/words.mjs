#!/usr/bin/env node
// Checks that no die spoils a word around the circle: each has to look just the same with the dice
// as without them. It also checks that the words' paper takes no bite out of a flat Honey or Sky.
// This drives Chromium itself, since a page test can only read a canvas's pixels.
import { spawn } from "node:child_process";
import { mkdtempSync, readFileSync, rmSync } from "node:fs";
import { createServer } from "node:http";
import { tmpdir } from "node:os";
import { extname, join } from "node:path";

const { SITE, CHROME_PATH, CHROME, STET_NO_BROWSER_SANDBOX } = process.env;
const types = { ".html": "text/html", ".js": "text/javascript", ".wasm": "application/wasm" };
const server = createServer((request, response) => {
  const path = join(SITE, request.url === "/" ? "index.html" : request.url);
  try {
    const body = readFileSync(path);
    response.writeHead(200, { "content-type": types[extname(path)] ?? "text/plain" }).end(body);
  } catch {
    response.writeHead(404).end();
  }
}).listen(0, "127.0.0.1");

const profile = mkdtempSync(join(tmpdir(), "words-"));
const flags = ["--headless", "--hide-scrollbars", "--remote-debugging-pipe", `--user-data-dir=${profile}`];
if (STET_NO_BROWSER_SANDBOX === "1") flags.push("--no-sandbox");
const chromium = spawn(CHROME_PATH ?? CHROME ?? "chromium", flags, {
  stdio: ["ignore", "ignore", "ignore", "pipe", "pipe"],
  timeout: 300_000,
});

// The script ends when Chromium does, and has failed unless it got to its last line.
process.exitCode = 1;
chromium.on("close", () => {
  server.close();
  rmSync(profile, { recursive: true, force: true, maxRetries: 5 });
});

const waiting = new Map();
let unread = "", sessionId;
chromium.stdio[4].setEncoding("utf8").on("data", chunk => {
  const messages = (unread + chunk).split("\0");
  unread = messages.pop();
  for (const text of messages) {
    const message = JSON.parse(text);
    waiting.get(message.id)?.(message);
  }
});

async function send(method, params = {}) {
  const id = waiting.size + 1;
  chromium.stdio[3].write(JSON.stringify({ id, method, params, sessionId }) + "\0");
  const { result, error } = await new Promise(resolve => waiting.set(id, resolve));
  if (error || result.exceptionDetails) throw new Error(JSON.stringify(error ?? result));
  return result;
}

// Calls a function in the page.
async function inPage(work, ...args) {
  const expression = `(${work})(...${JSON.stringify(args)})`;
  return (await send("Runtime.evaluate", { expression, awaitPromise: true, returnByValue: true })).result.value;
}

async function waitForTheCopies() {
  while (!(await inPage(() => document.body?.innerText.includes("4,000 throws of copies")))) {
    await new Promise(resolve => setTimeout(resolve, 200));
  }
}

function resize(width) {
  return send("Emulation.setDeviceMetricsOverride", { width, height: 1200, deviceScaleFactor: 1, mobile: false });
}

// Drags a spot in a die's close-up, which is given as if that were 290 pixels wide.
async function drag(die, spot, right, down) {
  const box = await inPage(die => document.querySelector(`.${die} canvas`).getBoundingClientRect().toJSON(), die);
  const [x, y] = [box.x + (box.width * spot[0]) / 290, box.y + (box.height * spot[1]) / 290];
  for (const [type, moved] of [["mousePressed", 0], ["mouseMoved", 1], ["mouseReleased", 1]]) {
    const place = { x: x + right * moved, y: y + down * moved };
    await send("Input.dispatchMouseEvent", { type, ...place, button: "left", buttons: 1, clickCount: 1 });
  }
}

const [top, left, right, beside] = [[145, 95], [125, 170], [190, 165], [145, 12]];

async function pictureWithDiceAt(opacity) {
  await inPage(opacity => {
    for (const canvas of document.querySelectorAll(".bench canvas")) canvas.style.opacity = opacity;
  }, opacity);

  return (await send("Page.captureScreenshot")).data;
}

async function pictureWithWords(selector, visibility) {
  await inPage((selector, visibility) => {
    for (const words of document.querySelectorAll(selector)) words.style.visibility = visibility;
  }, selector, visibility);

  return (await send("Page.captureScreenshot")).data;
}

// This runs in the page, and leaves two pictures of it in `pens`, for one of the next two functions.
async function loadPictures(...pictures) {
  window.pens = await Promise.all(pictures.map(async picture => {
    const bytes = Uint8Array.from(atob(picture), letter => letter.charCodeAt(0));
    const image = await createImageBitmap(new Blob([bytes]));
    const pen = new OffscreenCanvas(image.width, image.height).getContext("2d");
    pen.drawImage(image, 0, 0);
    return pen;
  }));
}

// How many pixels of the page a die covers, and in how many of those the two pictures differ.
function comparePutty(die) {
  const canvas = document.querySelector(`.${die} canvas`), box = canvas.getBoundingClientRect();
  const { width, height } = pens[0].canvas;
  const mask = new OffscreenCanvas(width, height).getContext("2d");
  mask.drawImage(canvas, box.x, box.y, box.width, box.height);
  const [putty, first, second] = [mask, ...pens].map(pen => pen.getImageData(0, 0, width, height).data);
  let covered = 0, bitten = 0;
  for (let at = 0; at < putty.length; at += 4) {
    if (putty[at + 3] < 255) continue;
    covered += 1;
    if ([0, 1, 2].some(part => first[at + part] !== second[at + part])) bitten += 1;
  }

  return { covered, bitten };
}

// Each line of each piece of text around the circle, and whether the two pictures differ there.
function compareWords() {
  const walker = document.createTreeWalker(document.querySelector(".molding"), NodeFilter.SHOW_TEXT);
  const words = [];
  while (walker.nextNode()) {
    const node = walker.currentNode, range = new Range();
    if (!node.data.trim() || node.parentElement.closest(".cue")) continue;
    range.selectNodeContents(node);
    for (const { x, y, width, height } of range.getClientRects()) {
      const [first, second] = pens.map(pen => pen.getImageData(x, y, width, height).data);
      words.push({ text: node.data, differs: first.some((part, at) => part !== second[at]) });
    }
  }

  return words;
}

const faults = [];

async function check(scene, width) {
  await resize(width);
  await inPage(loadPictures, await pictureWithDiceAt(0), await pictureWithDiceAt(1));
  const words = await inPage(compareWords);
  const spoiled = words.filter(word => word.differs).map(word => word.text);
  if (words.length < 35) faults.push(`${scene}, at ${width}: only ${words.length} words were found`);
  if (spoiled.length > 0) faults.push(`${scene}, at ${width}: putty spoils ${JSON.stringify(spoiled)}`);
}

async function checkWhole(scene, words = ".verdict, .score, .odds") {
  for (const width of [390, 1280]) {
    await resize(width);
    await inPage(loadPictures, await pictureWithWords(words, "hidden"), await pictureWithWords(words, ""));
    for (const die of ["honey", "sky"]) {
      const { covered, bitten } = await inPage(comparePutty, die);
      if (covered < 1000 || bitten > 0) faults.push(`${scene}, at ${width}: ${bitten} of ${die}'s ${covered} pixels are hidden`);
    }
  }
}

const { targetId } = await send("Target.createTarget", { url: "about:blank" });
({ sessionId } = await send("Target.attachToTarget", { targetId, flatten: true }));
await resize(1280);
await send("Page.navigate", { url: `http://127.0.0.1:${server.address().port}/` });
await waitForTheCopies();

for (const [face, spot, across, down] of [["left", left, 200, -120], ["right", right, -200, -60]]) {
  for (const die of ["honey", "sky"]) await drag(die, spot, across, down);
  await waitForTheCopies();
  await checkWhole(`Slabs pinched on the ${face}`);
  await inPage(() => [...document.querySelectorAll("button")].find(it => it.innerText.includes("Cubes again")).click());
}

await drag("coral", top, 0, -200);
await drag("honey", top, 0, 200);
await drag("sky", top, 0, 200);
await waitForTheCopies();
for (const width of [1280, 390]) await check("A bar and two slabs", width);
await checkWhole("Slabs pinched on top");

// A slab that's turned may go behind its own name, but not behind the verdict.
for (let turns = 1; turns <= 8; turns++) {
  for (const die of ["honey", "sky"]) await drag(die, beside, 25, 40);
  await checkWhole(`Slabs turned ${turns} times`, ".verdict");
}

// No shape, however it's turned, can cover more than the whole of its canvas.
await inPage(() => {
  for (const canvas of document.querySelectorAll(".bench canvas")) canvas.style.background = "magenta";
});

for (const width of [320, 390, 500, 600, 900, 1280, 1600]) await check("Dice that fill their canvases", width);

for (const fault of faults) console.error(fault);
chromium.kill();
process.exitCode = faults.length > 0 ? 1 : 0;
