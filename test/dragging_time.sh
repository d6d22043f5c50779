#!/bin/sh
# Dragging on a full sky is held to the same allowance as drawing there.
exec node test/drawing_time.mjs 10 dragging
