@import "stet/look";

@palette { color: #f0705c; gray: cool; buttons: ink }

:root {
  --font-heading: "Iowan Old Style", "Palatino Linotype", Palatino, Georgia, "Liberation Serif", serif;
  --radius: 12px;
}

/* The canvases fill the window. Over them are a header, the paper, and the controls on the sea. */
main {
  position: fixed;
  inset: 0;
  display: grid;
  grid-template: 3.75rem minmax(0, 1fr) 8.75rem / minmax(0, 1fr);
  color: #fff;
  background: #16244a;
  isolation: isolate;
}

main > canvas {
  position: absolute;
  inset: 0;
  width: 100%;
  height: 100%;
  z-index: -1;
}

main > header {
  display: flex;
  align-items: center;
  gap: 0.5rem;
  padding: 0 1.25rem;
}

h1, h2 { font-family: var(--font-heading) }

h1 {
  margin: 0 auto 0 0;
  font-size: 1.35rem;
  font-style: italic;
  font-weight: 400;
  white-space: nowrap;
}

#paper {
  position: relative;
  cursor: crosshair;
  touch-action: none;
  user-select: none;
}

.tally {
  margin: 0;
  font-size: 0.8rem;
  font-variant-numeric: tabular-nums;
  color: rgb(255 255 255 / 0.72);
}

#paper.erasing { cursor: cell }
#paper.watching { cursor: default }

main > footer {
  display: grid;
  grid-template:
    "route route route" 1fr
    "tally tools extras" auto / 1fr auto 1fr;
  align-items: center;
  gap: 0.25rem 1rem;
  padding: 1rem 1.25rem 0.75rem;
}

.tally { grid-area: tally }

.tools {
  grid-area: tools;
  display: flex;
  gap: 2px;
  padding: 4px;
  border-radius: 999px;
  background: rgb(255 255 255 / 0.09);
}

:is(main > header, main > footer) button { border-radius: 999px }

:is(main > header, main > footer) button.ghost {
  color: inherit;

  &:hover:enabled { background: rgb(255 255 255 / 0.14) }
  &:disabled { opacity: 0.35; background: none }
  &[aria-pressed="true"]:enabled { color: #14203f; background: #fff }
}

.toasts { --toasts-inset: 4rem 1rem auto auto }

/* The route scrolls sideways when it's wider than the window. */
.route {
  grid-area: route;
  display: flex;
  align-items: center;
  justify-content: safe center;
  gap: 0.5rem;
  min-width: 0;
  padding: 3px;
  overflow-x: auto;
  scrollbar-width: none;

  > * { flex: none }
  ul { display: flex; flex-wrap: nowrap; gap: 0.25rem; margin: 0; padding: 0; list-style: none }
  li { gap: 0; padding: 0; border: 0; background: none; box-shadow: none }
}

main > footer button.stop {
  display: flex;
  align-items: center;
  gap: 0.55rem;
  padding: 4px 0.7rem 4px 4px;
  border-radius: 12px;
  font-size: 0.85rem;
  line-height: 1.25;
  text-align: start;
  white-space: nowrap;
  color: rgb(255 255 255 / 0.78);

  small { display: block; font-size: 0.72rem; color: inherit; opacity: 0.8 }
  &:hover { background: rgb(255 255 255 / 0.08) }
  &[aria-current] { color: #fff; background: rgb(255 255 255 / 0.15) }
  &[aria-current] .thumbnail { outline: 1.5px solid #fff; outline-offset: -1px }
}

.thumbnail {
  flex: none;
  width: 56px;
  height: 40px;
  border-radius: 8px;
  background: linear-gradient(var(--zenith), var(--horizon));

  path {
    fill: none;
    stroke: #fff;
    stroke-width: 1.2;
    stroke-linecap: round;
    stroke-linejoin: round;
    vector-effect: non-scaling-stroke;
  }
}

/* A stroke can begin on the invitation's words, so only its buttons take the pointer. */
.invitation {
  position: absolute;
  inset: 12% 1.5rem auto;
  display: grid;
  justify-items: center;
  gap: 0.75rem;
  text-align: center;
  pointer-events: none;
  animation: appear 1.2s both;

  h2 { margin: 0; font-size: clamp(2rem, 5vmin + 0.8rem, 3.6rem); font-style: italic; font-weight: 400; line-height: 1.1 }
  p { margin: 0 0 0.5rem; font-size: 1.05rem; color: rgb(255 255 255 / 0.85) }
  .row { justify-content: center }

  button {
    padding-inline: 1rem;
    border: 1px solid rgb(255 255 255 / 0.4);
    border-radius: 999px;
    color: inherit;
    background: rgb(16 28 64 / 0.45);
    pointer-events: auto;

    &:hover { background: rgb(255 255 255 / 0.18) }
  }
}

@keyframes appear {
  from { opacity: 0 }
}

/* Dialogs and menus are a piece of the night sky. */
dialog, .floating-panel, .toast { color: #fff; background: #15203f; border-color: rgb(255 255 255 / 0.14) }
dialog::backdrop { background: rgb(4 8 24 / 0.35) }
dialog h2 { font-size: 1.5rem; font-style: italic; font-weight: 400 }
dialog input, dialog button:not(.primary) { background: rgb(255 255 255 / 0.1) }
dialog button { padding-inline: 1rem; border-radius: 999px }
dialog [role="status"] { min-height: 1lh }
