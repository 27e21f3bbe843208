#!/usr/bin/env node
// Of a mouse's buttons only the main one strings wire, and a screen reader's click needs no press.
import assert from "node:assert/strict";
import { eventually, withChromium } from "./support/chromium.mjs";

const notch = number => `[aria-label="Notch ${number}"]`;
const wireLeft = tab => tab.texts(".spool .left b");

async function press(tab, number, button) {
  const point = await tab.run(selector => {
    const peg = document.querySelector(`${selector} .peg`);
    peg.scrollIntoView({ block: "center" });
    const box = peg.getBoundingClientRect();
    return { x: box.x + box.width / 2, y: box.y + box.height / 2 };
  }, notch(number));
  for (const type of ["mousePressed", "mouseReleased"]) {
    await tab.send("Input.dispatchMouseEvent", { type, ...point, button, clickCount: 1 });
  }

  await tab.run(() => new Promise(requestAnimationFrame));
}

await withChromium(async newProfile => {
  const tab = await (await newProfile()).newTab();
  await tab.visit("/");
  await press(tab, 1, "left");
  await eventually("the wire is anchored", () => tab.texts(".loose-end"), ["1"]);
  for (const button of ["middle", "right"]) {
    await press(tab, 4, button);
    assert.deepEqual(await wireLeft(tab), ["480 mm"], `the ${button} button strung wire`);
  }

  await tab.click(notch(4));
  await eventually("a screen reader's click", () => wireLeft(tab), ["380 mm"]);
});
