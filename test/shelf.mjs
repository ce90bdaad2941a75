#!/usr/bin/env node
// Tries the largest shelf in the browser's real storage, whose room a page test only pretends to
// limit. It also checks that molding does no work for the sets.
import { click, drag, fillStorage, finish, inPage, left, makeRoom, pause, reload, right, texts, top, waitForTheCopies } from "./support/chromium.mjs";

const faults = [];
const expect = (isTrue, fault) => isTrue || faults.push(fault);
const savedDice = () => inPage(() => localStorage.shapes);

// A pinch of each die leaves no point at a round number, so a set's text is as long as they get.
async function batter(count) {
  await click("Cubes again");
  for (const die of ["coral", "honey", "sky"]) {
    await drag(die, left, 8 + count, -8);
    await drag(die, right, -10, -4);
  }
}

await waitForTheCopies();
const kept = [];
for (let count = 0; count < 11; count++) {
  await batter(count);
  kept.push(await savedDice());
  await click("Keep");
}

// The twelfth is refused while something else has taken all the room.
await batter(11);
kept.push(await savedDice());
await fillStorage();
await click("Keep");
expect((await texts(".refusal")).join().includes("no room"), "Keep didn't say that there's no room");
expect((await texts(".shelf h3")).length === 11, "A set shows that there was no room for");
await makeRoom();
await click("Keep");

// A solution is about as long as a set, and five of them have to fit beside the twelve.
await inPage(() => { for (let count = 0; count < 5; count++) localStorage.setItem(`like a solution ${count}`, localStorage.shapes); });

await inPage(() => {
  const key = Object.keys(localStorage).find(key => key.includes("set/5/"));
  localStorage[key] = localStorage[key].replace(/(\.\d{9})(\d)/, (_, before, digit) => before + (9 - digit));
});

await reload();
await pause(1000);
const names = kept.map((_, at) => (at === 4 ? "Damaged set" : `Set ${at + 1}`));
expect(`${await texts(".shelf h3")}` === `${names.toReversed()}`, `The shelf has ${await texts(".shelf h3")}`);
for (const [at, name] of names.entries()) {
  if (name === "Damaged set") continue;
  await click(`Take down ${name}`);
  expect((await savedDice()) === kept[at], `${name} didn't come down as it was kept`);
}

await inPage(() => {
  window.shelfWork = 0;
  const { getItem } = Storage.prototype, { drawImage } = CanvasRenderingContext2D.prototype;
  Storage.prototype.getItem = function (key) {
    if (/set\/|solution\//.test(key)) shelfWork += 1;
    return getItem.call(this, key);
  };
  CanvasRenderingContext2D.prototype.drawImage = function (...args) {
    if (this.canvas.closest(".shelf")) shelfWork += 1;
    drawImage.apply(this, args);
  };
});

for (let count = 0; count < 5; count++) await drag("coral", top, 0, 8);
expect((await savedDice()) !== kept[11], "Nothing was molded");
expect((await inPage(() => shelfWork)) === 0, "Molding read or drew the shelf's sets");
await click("Keep");
expect((await inPage(() => shelfWork)) > 0, "The shelf's work isn't being counted");
finish(faults);
