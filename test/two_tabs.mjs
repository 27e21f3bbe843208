#!/usr/bin/env node
// Real tabs of one browser save at the same moment, and nothing may be lost.
import { eventually, sleep, withChromium } from "./support/chromium.mjs";
import { linkTo } from "./support/links.mjs";

// Checks what each tab shows once it has heard from the others, and again after a reload.
async function expectToLast(what, tabs, expected) {
  const read = () => Promise.all(tabs.map(async tab => ({
    inHand: (await tab.texts(".ticket h2")).join(),
    stamp: (await tab.texts(".stamp")).join(),
    listed: (await tab.texts(".own-orders .title")).sort(),
    stars: (await tab.texts(".own-orders .earned")).length,
  })));

  await eventually(what, read, expected);
  await Promise.all(tabs.map(tab => tab.reload()));
  await eventually(`${what}, after a reload`, read, expected);
}

async function openLinksTogether(profile, titles) {
  const tabs = await Promise.all(titles.map(() => profile.newTab()));
  await Promise.all(tabs.map((tab, i) => tab.visit(linkTo(titles[i]))));
  const listed = [...new Set(titles)].sort();
  const expected = titles.map(inHand => ({ inHand, stamp: "", listed, stars: 0 }));
  await expectToLast(`links to ${titles.join(", ")}`, tabs, expected);
}

async function fillAsALinkOpens(profile, gapMs) {
  const [first, second] = [await profile.newTab(), await profile.newTab()];
  await first.visit(linkTo("Buttons", [1, 3, 4, 8, 5]));
  await eventually("Buttons opens", () => first.texts(".ticket h2"), ["Buttons"]);
  for (const notch of [1, 3, 4, 8, 5]) await first.click(`[aria-label="Notch ${notch}"]`);
  await first.click("button.shake");
  await Promise.all([
    second.visit(linkTo("Toggles")),
    sleep(gapMs).then(() => first.click("button.shake")),
  ]);

  const both = { listed: ["Buttons", "Toggles"], stars: 3 };
  await expectToLast(`Skip ${gapMs} ms after a link`, [first, second], [
    { inHand: "Buttons", stamp: "Filled with 301 mm", ...both },
    { inHand: "Toggles", stamp: "", ...both },
  ]);
}

await withChromium(async newProfile => {
  async function inFreshBrowser(trial, input) {
    const profile = await newProfile();
    await trial(profile, input);
    await profile.close();
  }

  for (let round = 0; round < 3; round++) {
    await inFreshBrowser(openLinksTogether, ["Buttons", "Toggles"]);
    await inFreshBrowser(openLinksTogether, ["Buttons", "Toggles", "Studs"]);
  }

  await inFreshBrowser(openLinksTogether, ["Buttons", "Buttons"]);
  for (const gapMs of [0, 20, 50, 100, 150, 200, 300]) await inFreshBrowser(fillAsALinkOpens, gapMs);
});
