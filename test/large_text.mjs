#!/usr/bin/env node
// With the browser's text at 24 pixels, as at 16, nothing is covered and nothing runs off the window.
import fs from "node:fs";
import { withBrowser } from "./support/browser.mjs";

const windows = JSON.parse(fs.readFileSync(new URL("../site/src/helpers/windows.json", import.meta.url)));

const faults = [];

function report(where, found) { faults.push(...found.map(fault => `${where}: ${fault}`)); }

// The functions from here to `walkTo` run in the page.

// Walks for this many seconds, or to the next villager, or to the castle.
async function walk(seconds) {
  const isWalking = () => document.querySelector(".highway") && !document.querySelector(".visitor");
  const watch = () => 90 * Math.sqrt(document.querySelector("[fill='url(#dusk)']").getAttribute("opacity"));
  while (isWalking() && watch() < seconds - 0.01) await nextFrame();
  return document.querySelector(".visitor") !== null;
}

async function hearOut() {
  const button = document.querySelector(".visitor button");
  while (button.ariaDisabled === "true") await new Promise(resolve => setTimeout(resolve, 50));
  button.click();
}

// What's laid over a drawing mustn't cover what's needed in it, or each other. Of a roof, that's the
// lower half.
function covered(overlaid, needed = ":not(*)") {
  const boxes = selector => [...document.querySelectorAll(selector)].map(element => {
    const { left, right, top, bottom } = element.getBoundingClientRect();
    const name = element.getAttribute("class") ?? element.ariaLabel ?? element.textContent;
    return { name, left, right, bottom, top: name === "roof" ? (top + bottom) / 2 : top };
  });
  const overlap = (a, b) => a.left < b.right && b.left < a.right && a.top < b.bottom && b.top < a.bottom;
  const overlays = boxes(overlaid);
  return overlays.flatMap((a, i) => [...overlays.slice(i + 1), ...boxes(needed)]
    .filter(b => overlap(a, b))
    .map(b => `${a.name} overlaps ${b.name}`));
}

// Whatever reaches past the window's sides, or has words that are wider than itself.
function spilling(selector) {
  const width = document.documentElement.clientWidth;
  return [...document.querySelectorAll(`${selector} :not(svg *, .sr-only)`)].filter(element => {
    const box = element.getBoundingClientRect();
    const isWords = element.matches("p, h1, h2, h3, dt, dd, figcaption, button, .bill div");
    return box.left < -0.5 || box.right > width + 0.5 || (isWords && element.scrollWidth > element.clientWidth + 1);
  }).slice(0, 3).map(element => `<${element.localName}> “${element.textContent.slice(0, 30)}” spills`);
}

function scrolledAway(selector) {
  const [frame, box] = ["dialog", selector].map(each => document.querySelector(each).getBoundingClientRect());
  return frame.top <= box.top && box.bottom <= frame.bottom ? [] : [`${selector} is scrolled away`];
}

async function walkTo(tab, seconds) {
  while (await tab.run(walk, seconds)) await tab.run(hearOut);
}

function coveredOnRoad(tab) {
  const overlaid = ".tally div, .watch, .narration:not(:empty), .highway button";
  return tab.run(covered, overlaid, ".signpost, .caption, .roadside :is(.coat, .roof)");
}

// The watch stays off the barn's roof, the satchel opens at its top, and the report fits.
async function phoneWithLargeText(open) {
  const tab = await open("?road=stroll-9", 24);
  await tab.resize(390, 664);
  await tab.click(".shared");
  await walkTo(tab, 25);
  await tab.click("[aria-label=Watch]");
  report("at 0:25", await coveredOnRoad(tab));
  await tab.click("[aria-label=Satchel]");
  report("in the satchel", await tab.run(scrolledAway, ".here"));
  await tab.click(".satchel > button");
  await walkTo(tab, 90);
  report("at the castle", await tab.run(spilling, "main"));
}

// This walk ends with the longest verdict, a dead errand, and the totals of three journeys.
async function everyScreen(open, textPixels) {
  const tab = await open("?road=stroll-9&beat=-99999", textPixels);
  const spills = selector => tab.run(spilling, selector);
  async function inEveryWindow(screen, ...checks) {
    for (const [width, height] of windows) {
      await tab.resize(width, height);
      for (const check of checks) report(`${screen}, ${width} by ${height} at ${textPixels}`, await check());
    }
  }

  await tab.run(() => {
    localStorage.record = '{"journeys":2,"recalls":{"place":{"done":100,"asked":400}}}';
    dispatchEvent(new StorageEvent("storage", { key: "record", storageArea: localStorage }));
  });
  await inEveryWindow("the first screen", () => spills("main"));
  await tab.click(".shared");
  for (const [seconds, item] of [[26, "Net"], [29.5, null], [33, "Coin"], [42, "Apple"], [52, null]]) {
    while (await tab.run(walk, seconds)) {
      await inEveryWindow("a villager", () => spills("dialog"));
      await tab.run(hearOut);
    }

    if (item) {
      await tab.click("[aria-label=Satchel]");
      await tab.click(`[aria-label=${item}]`);
    }

    await tab.click("[aria-label=Watch]");
    await inEveryWindow(`the road at ${seconds} s`, () => coveredOnRoad(tab), () => spills(".highway"));
  }

  for (const label of ["Satchel", "Pause"]) {
    await tab.click(`[aria-label=${label}]`);
    await inEveryWindow(label, () => spills("dialog"));
    await tab.click("dialog > button");
  }

  await walkTo(tab, 90);
  await inEveryWindow("the last screen", () => spills("main"), () => tab.run(covered, ".arrival :is(p, h1, button)"));
}

await withBrowser(open =>
  Promise.all([phoneWithLargeText(open), everyScreen(open, 16), everyScreen(open, 24)]));
for (const fault of faults) console.error(fault);
process.exitCode = faults.length === 0 ? 0 : 1;
