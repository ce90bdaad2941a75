#!/usr/bin/env node
// Flings the dice with Chromium's CPU slowed. The browser then holds back a pointer's moves and
// merges them, which it never does in a page test.
import { click, finish, inPage, pause, resize, send, texts, waitForTheCopies } from "./support/chromium.mjs";

const faults = [];
const slowDown = rate => send("Emulation.setCPUThrottlingRate", { rate });

const pointers = {
  mouse(step, place, timestamp) {
    const type = { down: "mousePressed", move: "mouseMoved", up: "mouseReleased" }[step];
    return send("Input.dispatchMouseEvent", { type, ...place, timestamp, button: "left", buttons: 1, clickCount: 1 });
  },
  finger(step, place, timestamp) {
    const type = { down: "touchStart", move: "touchMove", up: "touchEnd" }[step];
    return send("Input.dispatchTouchEvent", { type, touchPoints: step === "up" ? [] : [place], timestamp });
  },
};

// Holds the dice for a second and carries them over half the tray. A hand doesn't wait for the page,
// and each step is given the time that it was due, so a busy machine makes no difference.
async function fling(pointer, ms) {
  const box = await inPage(() => {
    const tray = document.querySelector(".tray");
    tray.scrollIntoView({ block: "center" });
    return tray.getBoundingClientRect().toJSON();
  });

  const moves = Array.from({ length: ms / 10 }, (_, at) => ["move", 1010 + 10 * at, (10 + 10 * at) / ms]);
  const start = Date.now(), sent = [];
  for (const [step, due, share] of [["down", 0, 0], ...moves, ["up", 1008 + ms, 1]]) {
    await pause(Math.max(0, start + due - Date.now()));
    const place = { x: box.x + box.width * (0.2 + 0.5 * share), y: box.y + box.height * 0.55 };
    sent.push(pointers[pointer](step, place, (start + due) / 1000));
  }

  await Promise.all(sent);
}

await waitForTheCopies();
for (const [pointer, width] of [["mouse", 1280], ["finger", 390]]) {
  await resize(width);
  for (const [rate, ms, shouldDent] of [[4, 400, false], [6, 400, false], [12, 400, false], [12, 100, true]]) {
    await click("Cubes again");
    await click("Clear my throws");
    await slowDown(rate);
    await fling(pointer, ms);
    await slowDown(1);
    while ((await texts(".tag")).length < 3) await pause(100);

    const what = `A fling of ${ms} ms by ${pointer}, slowed ${rate} times,`;
    const hasDented = (await texts(".news")).join().includes("dented");
    if (hasDented !== shouldDent) faults.push(`${what} ${hasDented ? "dented" : "didn't dent"} the dice`);
    const isCounted = (await texts(".results small")).every(text => text !== "");
    if (!isCounted) faults.push(`${what} wasn't a throw`);
  }
}

finish(faults);
