#!/usr/bin/env node
// A page that opens already written mustn't take noticeably longer than one whose flock gathers.
// This goes by the processor time up to the first frame. The two pages open side by side, so that
// whatever else the machine is doing slows them alike.
import assert from "node:assert/strict";
import { openPage, skies, withBrowser } from "./harness.mjs";

const own = skies["10 wavy lines"];
const tries = 3;

async function linkTo(send, address, drawing) {
  const page = await openPage(send, address, drawing);
  await page.run(`document.querySelector("header .primary").click()`);
  await page.pass(0.1);
  const link = await page.run(`document.querySelector("dialog input").value`);
  await page.close();
  return link;
}

// Noise only adds time, so each takes the least of a few tries.
async function measure(send, address, saved, strokes) {
  const least = { gathering: Infinity, written: Infinity };
  const open = async (way, motion) => {
    const page = await openPage(send, address, saved, { motion });
    assert.equal(await page.tally(), `600 terns on ${strokes} strokes, 0 flying free`);
    assert.deepEqual(JSON.parse(await page.saved()).stops[0].strokes, saved);
    least[way] = Math.min(least[way], page.firstFrame);
    await page.close();
  };

  for (let i = 0; i < tries; i++) {
    await Promise.all([open("gathering", "no-preference"), open("written", "reduce")]);
  }

  return least;
}

const results = {};
await withBrowser(async (send, address) => {
  for (const sky of ["149 short lines", "149 wavy lines, vast", "149 scribbles of 1000 points"]) {
    const link = await linkTo(send, address, skies[sky]);
    results[`link: ${sky}`] = await measure(send, link, own, 149);
  }

  const fullest = "149 scribbles of 1000 points";
  results[`saved: ${fullest}`] = await measure(send, address, skies[fullest], 149);
});

console.table(results);

// It may take a fifth longer, and a tenth of a second besides.
const slow = Object.keys(results).filter(
  (name) => results[name].written > results[name].gathering * 1.2 + 100,
);
assert.deepEqual(slow, [], "these are slow to open");
