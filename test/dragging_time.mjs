#!/usr/bin/env node
// Dragging on a full sky has to be about as smooth as drawing on a nearly empty one.
import { checkSmoothness } from "./gesture_timer.mjs";

await checkSmoothness([
  ["moving all", "149 short lines"],
  ["resizing all", "149 wavy lines"],
  ["moving one", "149 scribbles of 1000 points"],
  ["moving all", "149 scribbles of 1000 points"],
]);
