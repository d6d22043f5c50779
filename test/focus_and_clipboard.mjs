#!/usr/bin/env node
// What the page does when its window loses the focus, or the browser refuses it the clipboard.
import assert from "node:assert/strict";
import { openPage, withBrowser, write } from "./harness.mjs";

// Presses at the first point and moves to the second. The rest of the way comes after the focus has
// gone. Returns the points of the stroke that's then saved.
async function loseFocusMidway(page, from, midway, to) {
  await page.point("mousePressed", ...from);
  await page.point("mouseMoved", ...midway);
  await page.run(`dispatchEvent(new Event("blur"))`);
  await page.point("mouseMoved", ...to);
  await page.point("mouseReleased", ...to);
  await page.pass(0.3);
  const { strokes } = JSON.parse(await page.saved()).stops[0];
  assert.equal(strokes.length, 1);
  return strokes[0].points.map(({ x, y }) => [x, y]);
}

const textOf = (page, selector) => page.run(`document.querySelector("${selector}").textContent`);

await withBrowser(async (send, address) => {
  const page = await openPage(send, address, []);
  const drawn = await loseFocusMidway(page, [200, 200], [300, 200], [600, 200]);
  assert.deepEqual(drawn, [[-440, -100], [-340, -100]]);
  assert.equal(await page.tally(), "9 terns on 1 stroke, 591 flying free");

  await page.click("Arrange");
  const dragged = await loseFocusMidway(page, [250, 200], [250, 250], [250, 440]);
  assert.deepEqual(dragged, [[-440, -50], [-340, -50]]);
  assert.equal(await textOf(page, ".selection-tools [role=status]"), "1 stroke selected");

  const prelude = `navigator.clipboard.writeText = () => Promise.reject(Error("refused"))`;
  const sender = await openPage(send, address, [], { prelude });
  await write(sender, "Hi");
  for (const button of ["header .primary", "dialog .primary"]) {
    await sender.run(`document.querySelector("${button}").click()`);
    await sender.pass(0.1);
  }

  assert.equal(await textOf(sender, "dialog [role=status]"), "Select the link and copy it yourself.");
});
