#!/usr/bin/env node
// Drawing on a full sky has to be about as smooth as drawing on a nearly empty one.
import { checkSmoothness } from "./gesture_timer.mjs";

await checkSmoothness([
  ["drawing", "149 short lines"],
  ["drawing", "149 wavy lines"],
  ["drawing", "149 wavy lines, vast"],
  ["drawing", "149 scribbles of 1000 points"],
]);
