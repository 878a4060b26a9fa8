#!/usr/bin/env node
// With the browser's text at 24 pixels, nothing is covered and nothing runs off the window.
import { withBrowser } from "./support/browser.mjs";

const faults = [];

function report(where, found) { faults.push(...found.map(fault => `${where}: ${fault}`)); }

// The functions from here to `ticketsCase` run in the page.

// Walks for this many seconds, or to the next villager, or to the castle.
async function walk(seconds) {
  const isWalking = () => document.querySelector(".highway") && !document.querySelector(".visitor");
  const watch = () => 90 * Math.sqrt(document.querySelector("[fill='url(#dusk)']").getAttribute("opacity"));
  while (isWalking() && watch() < seconds - 0.01) await nextFrame();
  return document.querySelector(".visitor") !== null;
}

async function hearOut() {
  const button = document.querySelector(".visitor button");
  while (button.ariaDisabled === "true") await new Promise(resolve => setTimeout(resolve, 50));
  button.click();
}

// What's laid over the road mustn't cover the sign, the creature, the roof's lower half, or each other.
function coveredOnRoad() {
  const boxes = selector => [...document.querySelectorAll(selector)].map(element => ({
    name: element.getAttribute("class") ?? element.ariaLabel ?? element.textContent,
    ...element.getBoundingClientRect().toJSON(),
  }));
  const overlap = (a, b) => a.left < b.right && b.left < a.right && a.top < b.bottom && b.top < a.bottom;
  const eaves = boxes(".roadside .roof").map(roof => ({ ...roof, top: roof.top + roof.height / 2 }));
  const scenery = [...boxes(".signpost, .caption, .roadside .coat"), ...eaves];
  const overlays = boxes(".tally div, .watch, .narration:not(:empty), .highway button");
  return overlays.flatMap((a, i) =>
    [...overlays.slice(i + 1), ...scenery].filter(b => overlap(a, b)).map(b => `${a.name} overlaps ${b.name}`));
}

// Whatever reaches past the window's sides, or has words that are wider than itself.
function spilling(selector) {
  const width = document.documentElement.clientWidth;
  return [...document.querySelectorAll(`${selector} :not(svg *, .sr-only)`)].filter(element => {
    const box = element.getBoundingClientRect();
    const isWords = element.matches("p, h1, h2, h3, dt, dd, figcaption, button, .bill div");
    return box.left < -0.5 || box.right > width + 0.5 || (isWords && element.scrollWidth > element.clientWidth + 1);
  }).slice(0, 3).map(element => `<${element.localName}> “${element.textContent.slice(0, 30)}” spills`);
}

function scrolledAway(selector) {
  const [frame, box] = ["dialog", selector].map(each => document.querySelector(each).getBoundingClientRect());
  return frame.top <= box.top && box.bottom <= frame.bottom ? [] : [`${selector} is scrolled away`];
}

async function walkTo(tab, seconds) {
  while (await tab.run(walk, seconds)) await tab.run(hearOut);
}

async function ticketsCase(open) {
  const tab = await open("?road=stroll-9", 24);
  await tab.resize(390, 664);
  await tab.click(".shared");
  await walkTo(tab, 25);
  await tab.click("[aria-label=Watch]");
  report("at 0:25", await tab.run(coveredOnRoad));
  await tab.click("[aria-label=Satchel]");
  report("in the satchel", await tab.run(scrolledAway, ".here"));
  await tab.click(".satchel > button");
  await walkTo(tab, 90);
  report("at the castle", await tab.run(spilling, "main"));
}

await withBrowser(ticketsCase);
for (const fault of faults) console.error(fault);
process.exitCode = faults.length === 0 ? 0 : 1;
