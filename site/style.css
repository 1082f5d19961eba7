@import "stet/look";
@palette { color: #e9bd72; gray: cool }

:root {
  --font-size: 14px; --gold: #ffc766; --blue: #7ccdff;
  --margin: clamp(12px, 2.2vmin, 28px);
  --button-size: 34px;
  --card-width: 25rem;
  --hint-width: 17rem;
  --tally-width: 11rem;
  --between-margins: calc(100vw - 2 * var(--margin));
  --hint-beside-card: min(var(--hint-width), 100vw - var(--card-width) - 3rem);
  --heaps-beside-card: calc(var(--between-margins) - var(--card-width) - 0.5rem);
}

html, body { margin: 0; height: 100%; overflow: hidden; color: #e6e4f0; background: #060a1a; }
canvas { position: fixed; inset: 0; width: 100%; height: 100%; touch-action: none; cursor: crosshair; }
canvas.tool-sky { cursor: grab; }
canvas.tool-sky:active { cursor: grabbing; }
.notices { position: fixed; inset: 50% 1rem auto; translate: 0 -50%; display: grid; justify-items: center; text-align: center; pointer-events: none; }
.notices p { margin: 0; padding: 0.3rem 0.7rem; border-radius: 8px; background: #0b1028e6; }

/* The words lie over the sky, and a drag that starts on them still turns it. */
.title, .tally, .controls { position: fixed; pointer-events: none; user-select: none; text-shadow: 0 1px 2px #02030c, 0 0 8px #02030c; }
.zoomed :is(.title, .tally, .hint, .heaps p) { border-radius: 2px; background: #0b1028cc; box-shadow: 0 0 0 7px #0b1028cc; }
.title p, .hint { margin: 0; color: #c3c6de; }
button { pointer-events: auto; }

.title { top: var(--margin); left: var(--margin); }
h1 { margin: 0 0 0.3rem; font: italic 400 clamp(1.3rem, 3.6vmin, 2.2rem) / 1.1 Georgia, serif; color: #fbf1da; }
.moon_follower { color: var(--gold); }
.star_follower { color: var(--blue); }

.tally { top: var(--margin); right: var(--margin); display: grid; justify-items: end; font-variant-numeric: tabular-nums; }
.tally dl { display: block; width: var(--tally-width); margin: 0; }
.tally div { display: flex; justify-content: space-between; }
.tally div:last-child { margin-top: 0.2rem; padding-top: 0.2rem; border-top: 1px solid #ffffff55; }
.tally :is(dt, dd) { margin: 0; font: inherit; color: inherit; }
.tally p { margin: 0.4rem 0 0; font-size: 0.8rem; color: #c3c6de; }

.controls { bottom: var(--margin); left: var(--margin); display: grid; gap: 0.7rem; justify-items: start; }
.segmented, .extras button, .heaps .icon { background: #0b1028cc; box-shadow: 0 0 0 1px #ffffff1f; }
:is(.segmented, .extras) [aria-pressed="true"] { color: #1a1428; background: #f0dcae; }

.heaps { display: flex; flex-wrap: wrap; gap: 0.5rem; align-items: center; }
.heaps .pair { display: flex; gap: 5px; }
.heaps p { margin: 0; font-variant-numeric: tabular-nums; white-space: nowrap; }
.heaps .segmented button { padding-inline: 0.5rem; }
.heaps .star_follower[aria-pressed="true"] { background: var(--blue); }
.heaps .moon_follower[aria-pressed="true"] { background: var(--gold); }

.extras { position: fixed; right: var(--margin); bottom: var(--margin); display: flex; gap: 5px; }
.extras > div { display: contents; }
.extras button, .heaps .icon { width: var(--button-size); height: var(--button-size); min-height: 0; border: 0; color: inherit; }

.pointer { position: fixed; z-index: 1; width: 22px; height: 22px; translate: -50% -50%; border: 2px solid #fbf1da; border-radius: 50%; box-shadow: 0 0 0 2px #02030c; pointer-events: none; }
.pointer.holding { background: #fbf1da99; }

.closeup {
  position: fixed; right: var(--margin);
  display: grid; grid-template-columns: var(--dial-size) 1fr auto; gap: 0.7rem; align-items: center;
  padding: 0.7rem; border-radius: 12px; background: #0b1028e6; box-shadow: 0 0 0 1px #ffffff1f;
}
.closeup h2 { margin: 0; font-size: 0.95rem; }
.closeup p { margin: 0 0 0.3rem; }
.closeup small { display: block; color: #a9aecb; line-height: 1.3; }
.closeup button { align-self: start; }
.rim { fill: #141b3d; stroke: #ffffff22; }
.remembered circle { fill: none; stroke: currentColor; }
.seen circle { fill: currentColor; }

dialog { background: #0e1430; }
dialog h2:focus-visible { outline: none; }

/* ## The title, the tally and the buttons go by the window's width alone */

/* Snug: the tools and the row of buttons close up, to fit side by side or across a phone. */
@media (width <= 700px) {
  .segmented button { padding-inline: 0.35rem; }
  .extras { gap: 3px; }
}

/* Stacked: the tools are also centered above the row of buttons, and the words are smaller. */
@media (width <= 620px) {
  :root { --tally-width: 8.5rem; }
  .controls { right: var(--margin); bottom: calc(var(--margin) + var(--button-size) + 10px); justify-items: center; text-align: center; }
  .extras { left: var(--margin); justify-content: center; }
  .title { max-width: calc(var(--between-margins) - var(--tally-width) - 0.5rem); }
  .title p, .tally { font-size: 0.75rem; }
  .tally p { display: grid; justify-items: end; line-height: 1.25; }
  .tally .dot { display: none; }
}

/* ## The card, the hint and the heaps go by the layout

   A window has just one of these four, and its block says all about where those three go.

                     over 620 wide   up to 620 wide
   over 440 high     Roomy           Upright
   up to 440 high    Sideways        Small
*/

/* Roomy: the card is above the row of buttons, and the hint and the heaps leave room for it. */
@media (width > 620px) and (height > 440px) {
  .closeup { bottom: calc(var(--margin) + 3rem); width: var(--card-width); --dial-size: 6.5rem; }
  .hint { max-width: var(--hint-beside-card); }
  :has(.closeup) .heaps { max-width: var(--heaps-beside-card); }
}

/* Upright: the sky is above and below the plain, so the card goes right across the top. */
@media (width <= 620px) and (height > 440px) {
  .closeup { top: var(--margin); left: var(--margin); --dial-size: 4.5rem; }
  .closeup small, :has(.closeup) > :is(.title, .tally) { display: none; }
  .hint { max-width: var(--hint-width); }

  /* Where there's room for only one of them below the plain, the heaps take the hint's place. */
  @media (height <= 700px) {
    .hint:has(+ .heaps) { display: none; }
  }
}

/* Sideways: the card takes the tally's corner, so as not to cover the beetle in the middle. The
   heaps take the hint's place, and wrap, since one long row would reach onto the plain. */
@media (width > 620px) and (height <= 440px) {
  .closeup { top: var(--margin); width: min(var(--card-width), 50vw - 3rem); --dial-size: 4rem; }
  .closeup small, :has(.closeup) > .tally { display: none; }
  .hint { max-width: var(--hint-beside-card); }
  .hint:has(+ .heaps) { display: none; }
  .heaps { max-width: 12rem; }

  /* In a zoomed browser that's a fraction of a pixel over 620, the heaps wrap as in Roomy. */
  @media (width < 621px) {
    .heaps { max-width: none; }
    :has(.closeup) .heaps { max-width: var(--heaps-beside-card); }
  }
}

/* Small: there's no hint. The card takes the title's room too, since half of this width would wrap
   its words down onto the buttons. */
@media (width <= 620px) and (height <= 440px) {
  .closeup { top: var(--margin); width: min(var(--card-width), var(--between-margins)); --dial-size: 4rem; }
  .closeup small, :has(.closeup) > :is(.title, .tally) { display: none; }
  .hint { display: none; }

  /* Where there's room, the heaps go in the corner, since the stack of tools is over the plain. */
  @media (width >= 560px) {
    .heaps { position: fixed; left: var(--margin); bottom: var(--margin); display: grid; justify-items: start; }
  }
}
