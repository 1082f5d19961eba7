@import "stet/look";
@palette { color: #e9bd72; gray: cool }

:root { --font-size: 14px; --margin: clamp(12px, 2.2vmin, 28px); --gold: #ffc766; --blue: #7ccdff; }

html, body { margin: 0; height: 100%; overflow: hidden; color: #e6e4f0; background: #060a1a; }
canvas { position: fixed; inset: 0; width: 100%; height: 100%; touch-action: none; cursor: crosshair; }
canvas.tool-sky { cursor: grab; }
canvas.tool-sky:active { cursor: grabbing; }
.notices { position: fixed; inset: 50% 1rem auto; translate: 0 -50%; display: grid; justify-items: center; text-align: center; pointer-events: none; }
.notices p { margin: 0; padding: 0.3rem 0.7rem; border-radius: 8px; background: #0b1028e6; }

/* The words lie over the sky, and a drag that starts on them still turns it. */
.title, .tally, .controls { position: fixed; pointer-events: none; user-select: none; text-shadow: 0 1px 2px #02030c, 0 0 8px #02030c; }
.zoomed :is(.title, .tally, .hint, .heaps p) { border-radius: 2px; background: #0b1028cc; box-shadow: 0 0 0 7px #0b1028cc; }
.title p, .hint { margin: 0; color: #c3c6de; }
button { pointer-events: auto; }

.title { top: var(--margin); left: var(--margin); }
h1 { margin: 0 0 0.3rem; font: italic 400 clamp(1.3rem, 3.6vmin, 2.2rem) / 1.1 Georgia, serif; color: #fbf1da; }
.moon_follower { color: var(--gold); }
.star_follower { color: var(--blue); }

.tally { top: var(--margin); right: var(--margin); display: grid; justify-items: end; font-variant-numeric: tabular-nums; }
.tally dl { display: block; width: 11rem; margin: 0; }
.tally div { display: flex; justify-content: space-between; }
.tally div:last-child { margin-top: 0.2rem; padding-top: 0.2rem; border-top: 1px solid #ffffff55; }
.tally :is(dt, dd) { margin: 0; font: inherit; color: inherit; }
.tally p { margin: 0.4rem 0 0; font-size: 0.8rem; color: #c3c6de; }

.controls { bottom: var(--margin); left: var(--margin); display: grid; gap: 0.7rem; justify-items: start; }
.hint { max-width: min(17rem, 100vw - 28rem); } /* That leaves room for the card. */
.segmented, .extras button, .heaps .icon { background: #0b1028cc; box-shadow: 0 0 0 1px #ffffff1f; }
:is(.segmented, .extras) [aria-pressed="true"] { color: #1a1428; background: #f0dcae; }

.heaps { display: flex; flex-wrap: wrap; gap: 0.5rem; align-items: center; }
:where(:has(.closeup)) .heaps { max-width: calc(100vw - 25.5rem - 2 * var(--margin)); }
.heaps .pair { display: flex; gap: 5px; }
.heaps p { margin: 0; font-variant-numeric: tabular-nums; white-space: nowrap; }
.heaps .segmented button { padding-inline: 0.5rem; }
.heaps .star_follower[aria-pressed="true"] { background: var(--blue); }
.heaps .moon_follower[aria-pressed="true"] { background: var(--gold); }

.extras { position: fixed; right: var(--margin); bottom: var(--margin); display: flex; gap: 5px; }
.extras > div { display: contents; }
.extras button, .heaps .icon { width: 34px; height: 34px; min-height: 0; border: 0; color: inherit; }

.pointer { position: fixed; z-index: 1; width: 22px; height: 22px; translate: -50% -50%; border: 2px solid #fbf1da; border-radius: 50%; box-shadow: 0 0 0 2px #02030c; pointer-events: none; }
.pointer.holding { background: #fbf1da99; }

.closeup {
  position: fixed; right: var(--margin); bottom: calc(var(--margin) + 3rem);
  display: grid; grid-template-columns: 6.5rem 1fr auto; gap: 0.7rem; align-items: center;
  width: 25rem; padding: 0.7rem; border-radius: 12px; background: #0b1028e6; box-shadow: 0 0 0 1px #ffffff1f;
}
.closeup h2 { margin: 0; font-size: 0.95rem; }
.closeup p { margin: 0 0 0.3rem; }
.closeup small { display: block; color: #a9aecb; line-height: 1.3; }
.closeup button { align-self: start; }
.rim { fill: #141b3d; stroke: #ffffff22; }
.remembered circle { fill: none; stroke: currentColor; }
.seen circle { fill: currentColor; }

dialog { background: #0e1430; }
dialog h2:focus-visible { outline: none; }

/* The tools and the row of buttons have to close up to fit side by side, or across a phone. */
@media (max-width: 700px) {
  .segmented button { padding-inline: 0.35rem; }
  .extras { gap: 3px; }
}

/* An upright window has its sky above and below the plain, so everything is stacked there. */
@media (max-width: 620px) {
  .controls { right: var(--margin); bottom: calc(var(--margin) + 44px); justify-items: center; text-align: center; }
  .extras { left: var(--margin); justify-content: center; }
  .hint { max-width: 17rem; }
  .heaps { max-width: none; }
  .title { max-width: calc(100vw - 9rem - 2 * var(--margin)); }
  .title p, .tally { font-size: 0.75rem; }
  .tally dl { width: 8.5rem; }
  .tally p { display: grid; justify-items: end; line-height: 1.25; }
  .tally .dot, .closeup small, :has(.closeup) > :is(.title, .tally) { display: none; }
  .closeup { inset: var(--margin) var(--margin) auto; width: auto; grid-template-columns: 4.5rem 1fr auto; }
}

/* In a low window the card goes in a corner, so as not to cover the beetle in the middle. */
@media (max-height: 440px) {
  .closeup small, :has(.closeup) > .tally { display: none; }
  .closeup { inset: var(--margin) var(--margin) auto auto; width: min(25rem, 50vw - 3rem); grid-template-columns: 4rem 1fr auto; }
}

/* Half of this width would wrap the card's words down onto the buttons, so it takes the title's room. */
@media (max-height: 440px) and (max-width: 620px) {
  .hint { display: none; }
  .closeup { width: min(25rem, 100vw - 2 * var(--margin)); }
}

/* Where there's room for only one of them beside the plain, the heaps take the hint's place. */
@media (max-width: 620px) and (max-height: 700px), (max-height: 440px) {
  .hint:has(+ .heaps) { display: none; }
}

/* In a low window, one long row of them would reach onto the plain. */
@media (max-height: 440px) and (min-width: 621px) {
  .heaps { max-width: 12rem; }
}

/* On a small phone held sideways, they go in the corner, since the stack is over the plain. */
@media (max-height: 440px) and (min-width: 560px) and (max-width: 620px) {
  .heaps { position: fixed; left: var(--margin); bottom: var(--margin); display: grid; justify-items: start; }
}
