#!/usr/bin/env node
// Checks that no die spoils a word around the circle: each has to look just the same with the dice
// as without them. It also checks that the words' paper takes no bite out of a flat Honey or Sky.
// This drives Chromium itself, since a page test can only read a canvas's pixels.
import { beside, drag, finish, inPage, left, resize, right, send, top, waitForTheCopies } from "./support/chromium.mjs";

async function pictureWithDiceAt(opacity) {
  await inPage(opacity => {
    for (const canvas of document.querySelectorAll(".bench canvas")) canvas.style.opacity = opacity;
  }, opacity);

  return (await send("Page.captureScreenshot")).data;
}

async function pictureWithWords(selector, visibility) {
  await inPage((selector, visibility) => {
    for (const words of document.querySelectorAll(selector)) words.style.visibility = visibility;
  }, selector, visibility);

  return (await send("Page.captureScreenshot")).data;
}

// This runs in the page, and leaves two pictures of it in `pens`, for one of the next two functions.
async function loadPictures(...pictures) {
  window.pens = await Promise.all(pictures.map(async picture => {
    const bytes = Uint8Array.from(atob(picture), letter => letter.charCodeAt(0));
    const image = await createImageBitmap(new Blob([bytes]));
    const pen = new OffscreenCanvas(image.width, image.height).getContext("2d");
    pen.drawImage(image, 0, 0);
    return pen;
  }));
}

// How many pixels of the page a die covers, and in how many of those the two pictures differ.
function comparePutty(die) {
  const canvas = document.querySelector(`.${die} canvas`), box = canvas.getBoundingClientRect();
  const { width, height } = pens[0].canvas;
  const mask = new OffscreenCanvas(width, height).getContext("2d");
  mask.drawImage(canvas, box.x, box.y, box.width, box.height);
  const [putty, first, second] = [mask, ...pens].map(pen => pen.getImageData(0, 0, width, height).data);
  let covered = 0, bitten = 0;
  for (let at = 0; at < putty.length; at += 4) {
    if (putty[at + 3] < 255) continue;
    covered += 1;
    if ([0, 1, 2].some(part => first[at + part] !== second[at + part])) bitten += 1;
  }

  return { covered, bitten };
}

// Each line of each piece of text around the circle, and whether the two pictures differ there.
function compareWords() {
  const walker = document.createTreeWalker(document.querySelector(".molding"), NodeFilter.SHOW_TEXT);
  const words = [];
  while (walker.nextNode()) {
    const node = walker.currentNode, range = new Range();
    if (!node.data.trim() || node.parentElement.closest(".cue")) continue;
    range.selectNodeContents(node);
    for (const { x, y, width, height } of range.getClientRects()) {
      const [first, second] = pens.map(pen => pen.getImageData(x, y, width, height).data);
      words.push({ text: node.data, differs: first.some((part, at) => part !== second[at]) });
    }
  }

  return words;
}

const faults = [];

async function check(scene, width) {
  await resize(width);
  await inPage(loadPictures, await pictureWithDiceAt(0), await pictureWithDiceAt(1));
  const words = await inPage(compareWords);
  const spoiled = words.filter(word => word.differs).map(word => word.text);
  if (words.length < 35) faults.push(`${scene}, at ${width}: only ${words.length} words were found`);
  if (spoiled.length > 0) faults.push(`${scene}, at ${width}: putty spoils ${JSON.stringify(spoiled)}`);
}

async function checkWhole(scene, words = ".verdict, .score, .odds") {
  for (const width of [390, 1280]) {
    await resize(width);
    await inPage(loadPictures, await pictureWithWords(words, "hidden"), await pictureWithWords(words, ""));
    for (const die of ["honey", "sky"]) {
      const { covered, bitten } = await inPage(comparePutty, die);
      if (covered < 1000 || bitten > 0) faults.push(`${scene}, at ${width}: ${bitten} of ${die}'s ${covered} pixels are hidden`);
    }
  }
}

await waitForTheCopies();

for (const [face, spot, across, down] of [["left", left, 200, -120], ["right", right, -200, -60]]) {
  for (const die of ["honey", "sky"]) await drag(die, spot, across, down);
  await waitForTheCopies();
  await checkWhole(`Slabs pinched on the ${face}`);
  await inPage(() => [...document.querySelectorAll("button")].find(it => it.innerText.includes("Cubes again")).click());
}

await drag("coral", top, 0, -200);
await drag("honey", top, 0, 200);
await drag("sky", top, 0, 200);
await waitForTheCopies();
for (const width of [1280, 390]) await check("A bar and two slabs", width);
await checkWhole("Slabs pinched on top");

// A slab that's turned may go behind its own name, but not behind the verdict.
for (let turns = 1; turns <= 8; turns++) {
  for (const die of ["honey", "sky"]) await drag(die, beside, 25, 40);
  await checkWhole(`Slabs turned ${turns} times`, ".verdict");
}

// No shape, however it's turned, can cover more than the whole of its canvas.
await inPage(() => {
  for (const canvas of document.querySelectorAll(".bench canvas")) canvas.style.background = "magenta";
});

for (const width of [320, 390, 500, 600, 900, 1280, 1600]) await check("Dice that fill their canvases", width);

finish(faults);
