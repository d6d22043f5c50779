#!/usr/bin/env node
// A second after the browser restores its graphics, the page has to be just as it would have been if
// they'd never been lost. Its frames are counted out, so each trial is run both ways and compared.
import assert from "node:assert/strict";
import { openPage, withBrowser, write } from "./harness.mjs";

// This runs in the page, before its own script.
function spy() {
  window.restored = 0;
  addEventListener("contextrestored", () => restored++, true);

  // The page's own canvases, and every picture that's copied onto them in a frame.
  window.canvasesInUse = async () => {
    const found = new Set(document.querySelectorAll("canvas"));
    const { prototype } = CanvasRenderingContext2D;
    const { drawImage } = prototype;
    prototype.drawImage = function (picture, ...rest) {
      found.add(picture);
      drawImage.call(this, picture, ...rest);
    };
    await pass(0.1);
    prototype.drawImage = drawImage;
    window.inUse = [...found];
    return inUse.length;
  };

  let giveBlob;
  const realUrl = URL.createObjectURL;
  URL.createObjectURL = (blob) => (giveBlob(blob), realUrl(blob));
  const savedPicture = () =>
    new Promise((resolve) => {
      giveBlob = resolve;
      document.querySelector('[aria-label="Save a picture"]').click();
    }).then(createImageBitmap);

  // The mean of each channel in each square of 40 pixels, with colors weighed by their opacity.
  const squares = (image) => {
    const { width, height } = image;
    const copy = Object.assign(document.createElement("canvas"), { width, height });
    const pen = copy.getContext("2d", { willReadFrequently: true });
    pen.drawImage(image, 0, 0);
    const { data } = pen.getImageData(0, 0, width, height);
    const means = Array(data.length / 1600).fill(0);
    for (let at = 0; at < data.length; at += 4) {
      const square = Math.floor(at / 160 / width) * (width / 40) + Math.floor(((at / 4) % width) / 40);
      for (let channel = 0; channel < 4; channel++) {
        const opacity = channel < 3 ? data[at + 3] / 255 : 1;
        means[4 * square + channel] += (data[at + channel] * opacity) / 1600;
      }
    }
    return means;
  };

  window.look = async () => {
    const painted = { picture: squares(await savedPicture()) };
    for (const canvas of document.querySelectorAll("canvas")) painted[canvas.id] = squares(canvas);
    return { text: document.body.innerText, painted };
  };
}

async function press(page, ...buttons) {
  for (const button of buttons) await page.click(button).then(() => page.pass(0.1));
}

// Crashes the GPU's process, and waits until the browser has restored the page's three canvases.
async function crash(send, page) {
  await page.run("restored = 0");
  await send("Browser.crashGpuProcess");
  for (let tries = 0; (await page.run("restored")) < 3; tries++) {
    assert.ok(tries < 600, "the browser didn't restore its graphics");
    await new Promise((resolve) => setTimeout(resolve, 50));
  }
}

// A browser may lose and restore any one canvas without the others. It can't be made to, so this
// wipes one and sends its events.
function wipe(page, number) {
  return page.run(`{
    const canvas = inUse[${number}];
    canvas.dispatchEvent(new Event("contextlost"));
    canvas.getContext("2d").reset();
    canvas.dispatchEvent(new Event("contextrestored"));
  }`);
}

// This leaves the new scenery with a second still to fade in.
async function changePlace(page, place) {
  await page.click("Change this stop");
  await page.pass(0.1);
  await page.run(`[...document.querySelectorAll("[role=menu] button")]
    .find((button) => button.textContent.includes("${place}")).click()`);
  await page.pass(0.6);
}

// Each does something with a page, and calls `reset` wherever the graphics are to be lost, with a
// number if it's just one canvas.
const trials = {
  async "selected words, twice"(page, reset) {
    await write(page, "Happy birthday");
    await press(page, "Arrange", "Select all");
    await reset();
    assert.equal(await page.tally(), "422 terns on 23 strokes, 178 flying free");
    assert.ok(await page.frame());
    await press(page, "Undo");
    await reset();
    assert.equal(await page.tally(), "600 terns flying free");
  },

  async "each canvas alone, and then all"(page, reset) {
    await write(page, "Hi");
    await press(page, "Arrange", "Select all", "Duplicate");
    for (let number = 0, count = 1; number <= count; number++) {
      await changePlace(page, number % 2 ? "Namibia" : "Iceland");
      count = await page.run("canvasesInUse()");
      assert.ok(count >= 6);
      await reset(number < count ? number : undefined);
    }
  },
};

// What the page shows a second after each reset, or after each would have come.
async function watch(trial, isShaken) {
  const looks = [];
  const work = async (send, address) => {
    await send("Browser.setDownloadBehavior", { behavior: "deny" });
    const page = await openPage(send, address, [], { prelude: `(${spy})()` });
    await trial(page, async (number) => {
      if (isShaken) await (number === undefined ? crash(send, page) : wipe(page, number));
      await page.pass(1);
      looks.push(await page.run("look()"));
    });
  };

  // A browser gives up on its GPU after a few crashes, so each run has its own.
  await withBrowser(work, { hasGpu: true });
  return looks;
}

const faults = [];
for (const [name, trial] of Object.entries(trials)) {
  const [calm, shaken] = await Promise.all([watch(trial, false), watch(trial, true)]);
  for (const [reset, { text, painted }] of calm.entries()) {
    assert.equal(shaken[reset].text, text);
    assert.ok(Math.max(...painted.birds) > 10 && Math.max(...painted.scenery) > 250);
    for (const [part, means] of Object.entries(painted)) {
      const isWrong = means.some((mean, i) => Math.abs(mean - shaken[reset].painted[part][i]) > 1);
      if (isWrong) faults.push(`${name}, reset ${reset + 1}: ${part}`);
    }
  }
}

assert.deepEqual(faults, [], "these aren't painted as they would have been");
