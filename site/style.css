@import "stet/look";

@palette { color: #f0705c; gray: cool; buttons: ink }

:root {
  --font-heading: "Iowan Old Style", "Palatino Linotype", Palatino, Georgia, "Liberation Serif", serif;
  --radius: 12px;
}

/* The canvases fill the window. Over them are a header, the paper, and the controls on the sea. */
main {
  position: fixed;
  inset: 0;
  display: grid;
  grid-template: 3.75rem minmax(0, 1fr) var(--sea-depth, 8.75rem) / minmax(0, 1fr);
  color: #fff;
  background: #16244a;
  isolation: isolate;
  overflow: clip;
}

main > canvas {
  position: absolute;
  inset: 0;
  width: 100%;
  height: 100%;
  z-index: -1;
}

main > header {
  display: flex;
  align-items: center;
  gap: 0.5rem;
  padding: 0 1.25rem;
}

h1, h2 { font-family: var(--font-heading) }

h1 {
  margin: 0 auto 0 0;
  font-size: 1.35rem;
  font-style: italic;
  font-weight: 400;
  white-space: nowrap;
}

#paper {
  position: relative;
  cursor: crosshair;
  touch-action: none;
  user-select: none;
}

.tally {
  margin: 0;
  font-size: 0.8rem;
  font-variant-numeric: tabular-nums;
  color: rgb(255 255 255 / 0.72);
}

#paper.erasing { cursor: cell }
#paper.arranging, #paper.watching { cursor: default }
#selected { transform-origin: 0 0; will-change: transform }
#selected.unused { visibility: hidden }

.frame {
  position: absolute;
  outline: 1px solid rgb(255 255 255 / 0.85);
  outline-offset: -1px;
  will-change: translate;
  cursor: move;
}

.box {
  position: absolute;
  border: 1px dashed rgb(255 255 255 / 0.85);
  background: rgb(255 255 255 / 0.08);
}

.handle {
  position: absolute;
  width: 12px;
  height: 12px;
  margin: -6px;
  border: 1px solid #14203f;
  border-radius: 3px;
  background: #fff;
  cursor: nwse-resize;

  &.rising { cursor: nesw-resize }
}

main > footer {
  display: grid;
  grid-template:
    "route route route" 1fr
    "tally tools selection" auto / 1fr auto 1fr;
  align-items: center;
  gap: 0.25rem 1rem;
  padding: 1rem 1.25rem 0.75rem;
}

.tally { grid-area: tally }

.tools {
  grid-area: tools;
  display: flex;
  gap: 2px;
  padding: 4px;
  border-radius: 999px;
  background: rgb(255 255 255 / 0.09);
}

.selection-tools {
  grid-area: selection;
  display: flex;
  align-items: center;

  button { flex: none }
  p { margin: 0 0 0 0.5rem; font-size: 0.8rem; line-height: 1.15; font-variant-numeric: tabular-nums }
}

:is(main > header, main > footer) button { border-radius: 999px }

:is(main > header, main > footer) button.ghost {
  color: inherit;

  &:hover:enabled, &[aria-expanded="true"] { background: rgb(255 255 255 / 0.14) }
  &:disabled { opacity: 0.35; background: none }
  &[aria-pressed="true"]:enabled { color: #14203f; background: #fff }
}

.toasts { --toasts-inset: 4rem 1rem auto auto }

/* The stops scroll sideways when they're wider than the window. */
.route {
  grid-area: route;
  display: flex;
  align-items: center;
  justify-content: center;
  gap: 0.5rem;
  min-width: 0;

  ul {
    display: flex;
    flex-wrap: nowrap;
    gap: 0.25rem;
    min-width: 0;
    margin: 0;
    padding: 3px;
    overflow-x: auto;
    scroll-padding-inline: 2.5rem;
    scrollbar-width: thin;
    scrollbar-color: rgb(255 255 255 / 0.3) transparent;
    list-style: none;
  }

  > button { flex: none }
  li { flex: none; gap: 0; padding: 0; border: 0; background: none; box-shadow: none }
}

main > footer button.stop {
  display: flex;
  align-items: center;
  gap: 0.55rem;
  padding: 4px 0.7rem 4px 4px;
  border-radius: 12px;
  font-size: 0.85rem;
  line-height: 1.25;
  text-align: start;
  white-space: nowrap;
  color: rgb(255 255 255 / 0.78);

  small { display: block; font-size: 0.72rem; color: inherit; opacity: 0.8 }
  &:hover { background: rgb(255 255 255 / 0.08) }
  &[aria-current] { color: #fff; background: rgb(255 255 255 / 0.15) }
  &[aria-current] .thumbnail { outline: 1.5px solid #fff; outline-offset: -1px }
}

.thumbnail {
  flex: none;
  width: 56px;
  height: 40px;
  border-radius: 8px;
  background: linear-gradient(var(--zenith), var(--horizon));

  path {
    fill: none;
    stroke: #fff;
    stroke-width: 1.2;
    stroke-linecap: round;
    stroke-linejoin: round;
    vector-effect: non-scaling-stroke;
  }
}

/* A stroke can begin on the invitation's words, so only its buttons take the pointer. */
.invitation {
  position: absolute;
  inset: 12% 1.5rem auto;
  display: grid;
  justify-items: center;
  gap: 0.75rem;
  text-align: center;
  text-shadow: 0 1px 10px rgb(17 31 69 / 0.9);
  pointer-events: none;
  animation: appear 1.2s both;

  h2 { margin: 0; font-size: clamp(2rem, 5vmin + 0.8rem, 3.6rem); font-style: italic; font-weight: 400; line-height: 1.1 }
  p { margin: 0 0 0.5rem; font-size: 1.05rem; color: rgb(255 255 255 / 0.85); text-wrap: balance }
  .row { justify-content: center }

  button {
    padding-inline: 1rem;
    border: 1px solid rgb(255 255 255 / 0.4);
    border-radius: 999px;
    color: inherit;
    background: rgb(16 28 64 / 0.7);
    pointer-events: auto;

    &:hover { background: rgb(255 255 255 / 0.18) }
  }
}

@keyframes appear {
  from { opacity: 0 }
}

/* Dialogs and menus are a piece of the night sky. */
main {
  --popover: #15203f;
  --accent: #2b3a66;
}

dialog { color: #fff; background: var(--popover); border-color: rgb(255 255 255 / 0.14) }
.menu-caption { margin: 0.35rem 0.6rem; font-size: 0.78rem; opacity: 0.7 }
dialog::backdrop { background: rgb(4 8 24 / 0.35) }
dialog h2 { font-size: 1.5rem; font-style: italic; font-weight: 400 }
dialog input, dialog button:not(.primary) { background: rgb(255 255 255 / 0.1) }
dialog button { padding-inline: 1rem; border-radius: 999px }
dialog [role="status"] { min-height: 1lh }

/* On a long route only the current stop is named, so that they all fit. */
@media (width < 90rem) {
  .route:has(li:nth-child(7)) .stop:not([aria-current]) {
    padding: 4px;

    > span { display: none }
  }
}

/* With no room beside the tools, Arrange's buttons get a row, and the stops shrink to leave it. */
@media (width < 70rem) {
  main > footer:has(.selection-tools) {
    grid-template:
      "route route route" minmax(0, 1fr)
      "selection selection selection" auto
      "tally tools ." auto / 1fr auto 1fr;
    row-gap: 0;
    padding-top: 0;

    .route ul { min-height: 0; padding-block: 2px }
    .route button { height: 2rem; min-height: 0 }
    .thumbnail { width: 34px; height: 24px }
    .stop small { display: none }
  }

  .selection-tools {
    justify-self: center;

    button { width: 2.375rem; min-width: 0; height: 2.25rem; min-height: 0 }
    p { width: 4.5rem; margin-left: 0.25rem }
  }
}

/* On a phone, the tally goes under the tools. */
@media (width < 46rem) {
  main { --sea-depth: 10rem }
  main > header { gap: 0.125rem; padding: 0 0.75rem }
  h1 { font-size: clamp(0.95rem, 4.6vw, 1.35rem) }

  main > footer {
    grid-template: "route" 1fr "tools" auto "tally" auto / minmax(0, 1fr);
    padding: 0.75rem 0.25rem 0.5rem;
  }

  main > footer:has(.selection-tools) {
    grid-template: "route" minmax(0, 1fr) "selection" auto "tools" auto "tally" auto / minmax(0, 1fr);
    row-gap: 2px;
  }

  /* Only the current stop is named, so that more of them fit. */
  .stop:not([aria-current]) > span { display: none }
  main > footer button.stop:not([aria-current]) { padding: 4px }
  .route { gap: 0 }

  .tools, .tally { justify-self: center }
  .tools { gap: 0; max-width: 100% }
  .tools button { flex-shrink: 1; min-width: 0 }
}

@media (width < 24rem) {
  main > header button:not(.icon) svg { display: none }
}

/* On its side, a phone has room for only one row on the sea. */
@media (height < 30rem) and (width >= 35rem) {
  main { grid-template-rows: 3rem minmax(0, 1fr) 4.5rem }
  main > footer { grid-template: "route tools" 1fr / minmax(0, 1fr) auto; padding: 0.5rem 0.75rem }
  .tally { display: none }
  .tools > button { width: 2.375rem; min-width: 0 }

  /* Arrange's buttons have to share that row's height with the tools. */
  main > footer:has(.selection-tools) {
    grid-template: "route selection" 1fr "route tools" 1fr / minmax(0, 1fr) auto;
    row-gap: 0;
    padding-block: 0;

    .tools { padding: 0 }
    :is(.tools, .selection-tools) > button { height: 2.125rem; min-height: 0 }
  }
}

/* A window that's short and narrow has only a strip of sky, which the invitation has to keep to. */
@media (height < 32rem) and (width < 35rem) {
  .invitation {
    inset-inline: 0.25rem;

    h2 { font-size: 1.5rem }
    p:has(+ .row) { display: none }
    button { padding-inline: 0.6rem }
  }
}
