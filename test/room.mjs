#!/usr/bin/env node
// Throws in real storage that has room for the records and not for the dice. In a page test there's
// room for everything or for nothing.
import { click, fillStorage, finish, inPage, makeRoom, pause, reload, texts, waitForTheCopies } from "./support/chromium.mjs";

const faults = [];
const expect = (isTrue, fault) => isTrue || faults.push(fault);
const isCubes = () => inPage(() => [...document.querySelectorAll("button")].some(it => it.innerText.trim() === "Cubes again" && it.disabled));
const warnings = async () => (await texts("[role=alert], .toast")).join().match(/couldn't be saved|won't be remembered/g) ?? [];

// Tosses until every record has a bout, and returns the records.
async function toss() {
  do {
    await click("Toss");
    do await pause(100); while ((await texts(".tag")).length < 3);
  } while ((await texts(".record")).some(record => record.includes(" 0–0 ")));

  return texts(".record");
}

await waitForTheCopies();
await fillStorage();
await click("Pat Coral's 2s flatter");
const [, standing] = await toss();
expect(new Set(await warnings()).size === 2, `The page warned only of ${await warnings()}`);
await reload();
const left = await texts(".record");
expect(await isCubes(), "There was room for the dice");
expect(`${left}` === `Coral 0–0 Honey,${standing},Sky 0–0 Coral`, `The cube that came back has ${left}`);

await click("Pat Coral's 2s flatter");
await toss();
await inPage(() => [...document.querySelectorAll("button")].filter(it => /^Dismiss/.test(it.ariaLabel ?? it.innerText)).forEach(it => it.click()));
await toss();
expect((await warnings()).length === 0, `The page warned again of ${await warnings()}`);

await makeRoom();
const thrown = await toss();
await reload();
expect(!(await isCubes()), "The dice weren't stored once there was room");
expect(`${await texts(".record")}` === `${thrown}`, `${thrown} came back as ${await texts(".record")}`);
finish(faults);
