#!/usr/bin/env node
// Presses every button twice. Between the halves, a notch is moved under the pointer, as the size of
// some window might put it. The second half must never change what's saved.
import assert from "node:assert/strict";
import { eventually, withChromium } from "./support/chromium.mjs";
import { linkTo } from "./support/links.mjs";

// A slow double click is one that only the system's own count tells from two clicks.
const presses = [
  { name: "a double click", isFinger: false, gapMs: 150, driftPx: 2, count: 2 },
  { name: "a slow double click", isFinger: false, gapMs: 800, driftPx: 0, count: 2 },
  { name: "a double tap", isFinger: true, gapMs: 450, driftPx: 25 },
];

// The buttons that lead to each screen, from Buttons in hand with a sound sieve.
const screens = [
  [], ["Shake", "Skip"], ["Order 7: Three sizes for the loom"],
  ["New order"], ["Change spool"], ["Share"], ["Delete"], ["How to play"],
];

// This runs in the page, and gives the other functions there their helpers.
function addHelpers() {
  window.labelOf = button => button.ariaLabel ?? button.textContent.trim();
  window.buttons = () =>
    [...(document.querySelector("dialog[open]") ?? document).querySelectorAll("button:enabled")];
  window.button = label => buttons().find(it => labelOf(it) === label);
  window.middleOf = element => {
    const box = element.getBoundingClientRect();
    return { x: box.x + box.width / 2, y: box.y + box.height / 2 };
  };
}

// Moves a notch that isn't the wire's end to this point, over everything but a dialog.
function bringNotchTo(point) {
  const hoop = document.querySelector(".hoop");
  const peg = middleOf(hoop.querySelector(".notch:not(.used) .peg"));
  hoop.style.cssText = `position: relative; z-index: 9; translate: ${point.x - peg.x}px ${point.y - peg.y}px`;
  return document.elementFromPoint(point.x, point.y).closest(".notch") !== null;
}

const saves = tab => tab.run(() => ({ ...localStorage }));
const drawn = tab => tab.run(() => new Promise(requestAnimationFrame));

// Each press carries its own time, so a slow machine doesn't widen the gap.
async function press(tab, { isFinger }, point, timeMs, clickCount) {
  const timestamp = timeMs / 1000;
  if (isFinger) {
    await tab.send("Input.dispatchTouchEvent", { type: "touchStart", touchPoints: [point], timestamp });
    await tab.send("Input.dispatchTouchEvent", { type: "touchEnd", touchPoints: [], timestamp });
  } else {
    for (const type of ["mousePressed", "mouseReleased"]) {
      await tab.send("Input.dispatchMouseEvent", { type, ...point, button: "left", clickCount, timestamp });
    }
  }

  await drawn(tab);
}

async function openScreen(tab, start, screen) {
  await tab.run(it => {
    sessionStorage.clear();
    localStorage.clear();
    Object.assign(localStorage, it);
  }, start);
  await tab.reload();
  await tab.run(addHelpers);
  for (const label of screen) await tab.run(it => button(it).click(), label).then(() => drawn(tab));
  await tab.run(() => document.getAnimations().forEach(animation => animation.cancel()));
}

// Returns false if the button leaves a dialog over the hoop.
async function pressTwice(tab, kind, label) {
  const first = await tab.run(it => {
    button(it).scrollIntoView({ block: "center" });
    window.clicked = new Promise(resolve => button(it).addEventListener("click", () => resolve()));
    return middleOf(button(it));
  }, label);
  const timeMs = Date.now();
  await press(tab, kind, first, timeMs, 1);
  await tab.run(() => clicked);
  if (await tab.run(() => document.querySelector("dialog[open]") !== null)) return false;

  const second = { x: first.x + kind.driftPx, y: first.y };
  assert(await tab.run(bringNotchTo, second), `no notch came under ${label}`);
  const before = await saves(tab);
  await press(tab, kind, second, timeMs + kind.gapMs, kind.count);
  assert.deepEqual(await saves(tab), before, `${kind.name} on ${label} changed the wire`);

  // A press of its own on that same spot does count.
  await press(tab, kind, second, Math.max(Date.now(), timeMs + kind.gapMs) + 600, 1);
  assert.notDeepEqual(await saves(tab), before, `a later press was lost after ${label}`);
  return true;
}

async function tryEveryButton(profile, kind) {
  const tab = await profile.newTab();
  const size = { width: 1280, height: 800, deviceScaleFactor: 1, mobile: false };
  await tab.send("Emulation.setDeviceMetricsOverride", size);
  await tab.send("Emulation.setTouchEmulationEnabled", { enabled: kind.isFinger });
  await tab.visit(linkTo("Buttons"));
  await eventually("Buttons opens", () => tab.texts(".ticket h2"), ["Buttons"]);
  for (const notch of [1, 4, 8, 5]) await tab.click(`[aria-label="Notch ${notch}"]`);
  const start = await saves(tab), tried = new Set(), reached = [];
  for (const screen of screens) {
    await openScreen(tab, start, screen);
    const dialog = await tab.run(() => document.querySelector("dialog[open]")?.textContent ?? "");
    for (const label of await tab.run(() => buttons().map(labelOf))) {
      // The ten's buttons are all alike.
      const name = dialog + label.replace(/^Order \d+: .*/, "Order");
      if (tried.has(name)) continue;
      tried.add(name);
      await openScreen(tab, start, screen);
      if (await pressTwice(tab, kind, label)) reached.push(label);
    }
  }

  for (const label of ["Use this spool", "Delete the order", "Write the order", "Next order"]) {
    assert(reached.includes(label), `${label} wasn't tried`);
  }
}

await withChromium(newProfile =>
  Promise.all(presses.map(async kind => tryEveryButton(await newProfile(), kind))));
