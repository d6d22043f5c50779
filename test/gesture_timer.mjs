// Times drawing and dragging, for the two scripts that do. A page test's clock is simulated, so this
// runs the built site in Chromium. It goes by processor time, and compares one sky with another, so
// that a slow or busy machine gives the same verdict.
import assert from "node:assert/strict";
import { headerHeight, openPage, skies, times, withBrowser } from "./harness.mjs";

// A script's argument is the frames a second, which are few by default, to save time.
const frameRate = Number(process.argv[2] ?? 10);
const moves = 100;

// The buttons that come before each gesture, and where its pointer is at each move.
const gestures = {
  drawing: { buttons: [], path: (move) => [200 + 8 * move, 585 + 4 * Math.sin(move / 3)] },
  "moving one": { buttons: ["Arrange"], path: (move) => [635 + move, 300 + move / 3] },
  "moving all": {
    buttons: ["Arrange", "Select all"],
    path: (move, frame) => [frame.x + 300 + move, frame.y - headerHeight + 30 + move / 3],
  },
  "resizing all": {
    buttons: ["Arrange", "Select all"],
    path: (move, frame) => [frame.x + 4 * move, frame.y - headerHeight + 2 * move],
  },
};

// The milliseconds that go into watching a sky for ten seconds, and into a gesture that's as long.
// The two pages run side by side, so that whatever else the machine is doing slows them alike.
async function measure(send, address, gesture, drawing) {
  const pages = await Promise.all(times(2, () => openPage(send, address, drawing, { frameRate })));
  const drawn = pages[1];
  const count = drawing.length + (gesture === "drawing" ? 1 : 0);
  const tally = `600 terns on ${count} strokes, 0 flying free`;
  const clocks = () => Promise.all(pages.map((page) => page.clock()));
  const pass = () => Promise.all(pages.map((page) => page.pass(0.1)));
  const { buttons, path } = gestures[gesture];
  const step = async (type, move) => {
    await drawn.point(type, ...path(move, frame));
    await pass();
    assert.equal(await drawn.tally(), tally);
  };

  const idle = await clocks();
  for (const button of buttons) await drawn.click(button).then(pass);
  const frame = await drawn.frame();
  const start = await clocks();
  await step("mousePressed", 0);
  const pressed = await clocks();
  for (let move = 1; move < moves; move++) await step("mouseMoved", move);
  const end = await clocks();
  await step("mouseReleased", moves - 1);
  const lifted = await clocks();
  assert.ok((await drawn.saved()) !== (await pages[0].saved()), `${gesture} changed nothing`);
  await Promise.all(pages.map((page) => page.close()));

  const added = (from, to) => to[1] - from[1] - (to[0] - from[0]);
  return {
    watching: end[0] - start[0],
    addedByButtons: added(idle, start),
    addedByGesture: added(start, end),
    ofThatByPressing: added(start, pressed),
    addedByLifting: added(end, lifted),
  };
}

// Each trial is a gesture and a sky. Beyond what drawing adds to a nearly empty sky, a trial may
// cost a fifth of what watching its own sky does.
export async function checkSmoothness(trials) {
  const results = {};
  await withBrowser(async (send, address) => {
    for (const [gesture, sky] of [["drawing", "10 wavy lines"], ...trials]) {
      results[`${gesture}: ${sky}`] = await measure(send, address, gesture, skies[sky]);
    }
  });

  console.table(results);
  const usual = results["drawing: 10 wavy lines"].addedByGesture;
  const slow = Object.keys(results).filter(
    (name) => results[name].addedByGesture > usual + results[name].watching / 5,
  );
  assert.deepEqual(slow, [], "these gestures stutter");
}
