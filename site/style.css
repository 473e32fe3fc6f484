@import "stet/look";

/* The build works out the widgets' colors from this, so it can't be a variable. It's --brass. */
@palette { color: #e6b450; gray: cool }

:root {
  --brass: #e6b450;
  --cream: #f6ecd2;
  --ink: #14121c;
  --night: #12141f;
  --night-glass: #12141fcc;
  --maroon: #8c2f35;
  --slate: #8a8a9c;
  --pale-slate: #a5a5b5;
}

/* ## The yard and the tapestry */

html, body { margin: 0; height: 100%; overflow: hidden; }

main { position: fixed; inset: 0; display: flex; flex-direction: column; background: var(--night); }
canvas { display: block; width: 100%; }

.yard { position: relative; flex: 1; min-height: 0; }
.yard:focus-visible { outline: none; }
.yard:focus-visible::after { content: ""; position: absolute; inset: 0; border: 2px solid var(--brass); pointer-events: none; }
#yard { position: absolute; inset: 0; height: 100%; touch-action: none; }
#tapestry { flex: none; height: clamp(84px, 23vh, 250px); }
#yard.pointing { cursor: pointer; }
#yard.carrying { cursor: grabbing; }
#caption { position: absolute; bottom: 0.4rem; left: 50%; translate: -50%; width: max-content; max-width: calc(100% - 15rem); margin: 0; padding: 0.15rem 0.9rem; border-radius: 1rem; background: var(--night-glass); color: var(--cream); font-size: 0.85rem; text-align: center; pointer-events: none; }
/* In their usual corner, they would cover the controls at the end of the last siding. */
.yard > div.zoomable-buttons { left: 0.5rem; right: auto; }
.no-gpu { position: absolute; inset: 40% 0 auto; text-align: center; }

/* On a narrow or low screen, the pointer's caption moves to the top of the yard. Beside the levers, there's no room for it at all. */
@media (width <= 820px), (height <= 560px) {
  #caption { top: 0.4rem; bottom: auto; max-width: calc(100% - 1rem); font-size: 0.75rem; }
  .manned #caption { display: none; }
}

/* ## The panels and dialogs, which are the same on every screen */

.sidings { --gap: 0.35rem; }
.siding { display: grid; grid-template-columns: 1rem 1fr 1.4rem auto; align-items: center; gap: 0.6rem; }

dialog.help h2 { outline: none; }
dialog.help dl { columns: 15rem; display: block; }
dialog.train, dialog.help { width: min(44rem, 100vw - 1rem); max-width: none; }
.car { display: block; width: 2.2rem; border-radius: 0.3rem; color: var(--ink); font-weight: 700; line-height: 1.7rem; text-align: center; }
.stretch { display: block; width: 2.2rem; line-height: 1.1; text-align: center; }

/* ## The header

   Its layout goes by the screen's width. The signal box may then pack it closer, as is shown below.

     over 1340     One row, as in the rules that come first.
     821 to 1340   Two rows, with the news in the second.
     up to 820     Three rows, with the controls in the third.
*/

main > header { display: flex; flex-wrap: wrap; align-items: center; gap: 0.4rem 1.5rem; padding: 0.5rem 1rem; border-bottom: 2px solid var(--maroon); color: var(--cream); }
h1 { margin: 0; font: italic 700 1.4rem/1 Georgia, "Liberation Serif", serif; color: var(--brass); white-space: nowrap; }

.news { flex: 1; min-width: 0; line-height: 1.35; }
.news > * { display: block; margin: 0; overflow: hidden; text-overflow: ellipsis; white-space: nowrap; }

.scores { order: 2; display: flex; flex-basis: 100%; flex-wrap: wrap; gap: 0 1.5rem; line-height: 1.35; }
#standing { color: var(--brass); }
#tally { order: 1; margin-left: auto; }

.steps small { display: block; line-height: 1.3; white-space: nowrap; }
/* A layout that's short of room sets --narrow to 1, which draws the steps closer together. */
.steps ol { --narrow: 0; display: flex; gap: calc(1rem - var(--narrow) * 0.3rem); max-width: min(21rem, 48vw); margin: 0; padding: 0; overflow: auto hidden; scrollbar-width: thin; list-style: none; }
.steps li { position: relative; flex: none; min-width: calc(1.8rem - var(--narrow) * 0.25rem); margin: 0; border: 1px dashed var(--slate); border-radius: 1rem; font-weight: 600; line-height: 1.25rem; text-align: center; }
.steps li + li::before { content: "›" / ""; position: absolute; left: calc(-0.7rem + var(--narrow) * 0.15rem); color: var(--slate); }
.steps li.done { border: 1px solid transparent; background: var(--cream); color: var(--ink); }
.steps li.whole { border-color: var(--brass); }
.steps li.whole.done { background: var(--brass); }

.controls { display: flex; align-items: center; gap: 0.4rem; }
#box-toggle[aria-pressed="true"] { background: var(--brass); color: var(--ink); }

/* Two rows, for a laptop or a tablet on its side. */
@media (820px < width <= 1340px) {
  main > header { row-gap: 0.2rem; }
  h1 { flex: 1; }
  .news { order: 2; display: flex; flex-basis: 100%; gap: 1rem; }
}

/* Three rows, for a phone or an upright tablet. */
@media (width <= 820px) {
  main > header { column-gap: 0.8rem; padding-inline: 0.7rem; }
  h1 { flex: 1; }
  .news { order: 2; flex-basis: 100%; font-size: 0.85rem; }
  .controls { order: 3; flex-basis: 100%; justify-content: space-between; gap: 0.2rem; }
  .scores { order: 4; column-gap: 0.8rem; font-size: 0.85rem; }
  #tally { order: 0; }
}

/* In a small window, the buttons have icons and no words. */
@media (width <= 1000px) {
  .controls .wide-only { display: none; }
}

/* On an upright phone they share the width evenly, and five steps or more are narrow. */
@media (width <= 440px) {
  .controls > button, .controls .segmented button { flex: 1 1 0; min-width: 0; padding-inline: 0; }
  .controls .segmented { flex: 3 1 0; }
  .steps ol:has(li:nth-child(5)) { --narrow: 1; }
}

/* ## The signal box

   The page is .manned while a person has the box. The rules that come first lay it out in one row,
   as in a small window. Any other screen gets the blocks that are named here.

                  up to 567 wide     568 to 820         821 to 1000        over 1000
     over 660     Stacked, Tall      Stacked, Tall      (none)             Wide
     561 to 660   Stacked, Packed    Stacked, Tall      (none)             Wide
     441 to 560   Stacked, Packed    Packed, Sideways   (none)             Wide
     up to 440    Packed, Sideways   Packed, Sideways   Packed, Sideways   Packed, Sideways

   Stacked and Sideways say where the parts go, and Tall and Packed how much room they have.
*/

.manned {
  --box-grid: "queue levers aids" / minmax(0, 1fr) min(36rem, 55%) auto;
  --tapestry-height: clamp(48px, 23vh - 60px, 250px);
}

/* The levers take most of their room from the tapestry, which shrinks further to spare the yard. */
.manned #tapestry { flex-shrink: 1; height: var(--tapestry-height); min-height: 32px; }
.manned .yard { min-height: 120px; }

.signal-box { flex: none; display: grid; grid-template: var(--box-grid); align-items: center; gap: 0.35rem 0.5rem; padding: 0.4rem 0.5rem; border-top: 2px solid var(--maroon); color: var(--cream); }
.signal-box button { touch-action: manipulation; }

.queue { grid-area: queue; min-width: 0; }
#prompt { margin: 0; font-size: 0.85rem; line-height: 1.35; }
.queue ol { display: flex; gap: 0.2rem; height: 2.2rem; margin: 0; padding: 0.25rem; box-sizing: border-box; overflow: auto hidden; scrollbar-width: none; list-style: none; }
.queue li { flex: none; margin: 0; }
.queue li:first-child .car { margin-right: 0.25rem; outline: 2px solid var(--cream); outline-offset: 1px; }

.levers { grid-area: levers; display: grid; grid-template-columns: repeat(8, minmax(0, 1fr)); gap: 0.25rem; }
.lever { display: flex; flex-wrap: wrap; justify-content: center; align-items: center; gap: 0.1rem 0.15rem; min-width: 0; height: auto; padding: 0.3rem 0; border: 1px solid var(--brass); }
.lever strong { font-size: 1.1rem; line-height: 1.2; }
.lever small { flex-basis: 100%; color: inherit; font-size: 0.8rem; line-height: 1.2; white-space: nowrap; }
.lever .car, .vacant { width: 1.8rem; height: 1.4rem; line-height: 1.4rem; }
.vacant { box-sizing: border-box; border: 1px dashed var(--slate); border-radius: 0.3rem; }
.lever.spent { border-color: transparent; color: var(--pale-slate); }
.lever.lit { background: var(--brass); color: var(--ink); box-shadow: 0 0 0.7rem 0.1rem var(--brass); }

.aids { grid-area: aids; display: flex; flex-direction: column; gap: 0.15rem; }
.aids button { min-height: 0; height: 1.7rem; }

/* Wide, for a desktop or a laptop. It's the same row, with text and buttons of the usual size. */
@media (width > 1000px) and (height > 440px) {
  .signal-box { column-gap: 1rem; padding-inline: 1rem; }
  #prompt { font-size: inherit; }
  .lever { column-gap: 0.3rem; }
  .aids { flex-direction: row; gap: 0.4rem; }
  .aids button { min-height: revert-layer; height: auto; }
}

/* Stacked, for an upright phone or tablet. The queue, the levers and the aids each have a row. */
@media (width <= 820px) and (height >= 561px), (width <= 567px) and (height >= 441px) {
  .manned { --box-grid: "queue" "levers" "aids" / minmax(0, 1fr); }
  .lever { flex-flow: column nowrap; }
  .lever small { flex-basis: auto; font-size: min(0.75rem, 3.3vw); }
  .aids { flex-direction: row; gap: 0.4rem; }
  .aids button { flex: 1; }
}

/* Tall, for a Stacked screen that has height to spare. */
@media (567px < width <= 820px) and (height >= 561px), (width <= 567px) and (height > 660px) {
  .manned { --tapestry-height: clamp(48px, 15vh, 250px); }
  .signal-box { padding-inline: 0.4rem; }
  .levers { gap: 0.15rem; }
  .aids button { height: 2.5rem; }
}

/* Packed, for a short phone or one on its side. The header and the box close up to spare the yard. */
@media (width <= 567px) and (height <= 660px), (width <= 820px) and (height <= 560px), (height <= 440px) {
  .manned { --tapestry-height: 48px; }
  .manned > header { gap: 0.15rem 0.5rem; padding: 0.15rem 0.5rem; }
  .manned h1 { font-size: 1.1rem; }
  .manned #steps-label { display: none; }
  .manned :is(.news, .scores, #prompt) { font-size: 0.85rem; line-height: 1.2; }
  .manned .steps ol { --narrow: 1; scrollbar-width: none; }

  .signal-box { gap: 0.15rem 0.4rem; padding: 0.15rem 0.25rem; }
  .queue ol { height: 1.8rem; }
  .queue .car { width: 1.9rem; line-height: 1.3rem; }
  .levers { gap: 0.15rem; }
  .lever { row-gap: 0; padding: 0.1rem 0; }
  .lever strong { font-size: 1rem; }
  .lever .car, .vacant { width: 1.6rem; height: 1.3rem; line-height: 1.3rem; }
  .aids button { min-height: 2.2rem; height: auto; }
}

/* Sideways, for a phone on its side, which is Packed too. The title goes, and what's left is put side by side. */
@media (568px <= width <= 820px) and (height <= 560px), (height <= 440px) {
  .manned { --box-grid: "queue queue" "levers aids" / minmax(0, 1fr) auto; }
  .manned > header { display: grid; grid-template: "name controls" "steps controls" "activity activity" "scores scores" / minmax(0, 1fr) min(27rem, 58%); row-gap: 0; }
  .manned :is(h1, .controls .wide-only) { display: none; }
  .manned .news { display: contents; }
  .manned .news strong { grid-area: name; }
  .manned .steps { grid-area: steps; }
  .manned #activity { grid-area: activity; }
  .manned .scores { grid-area: scores; }
  .manned .controls { grid-area: controls; gap: 0.2rem; }
  .manned .controls > button, .manned .segmented button { flex: 1 1 0; min-width: 0; min-height: 0; height: auto; padding-inline: 0; }
  .manned .controls > button, .manned .segmented { height: 2.4rem; }
  .manned .segmented { flex: 3 1 0; }

  .signal-box { align-items: stretch; }
  .queue { display: flex; align-items: center; gap: 0.5rem; }
  /* That's six cars, with no part of a seventh. */
  .queue ol { order: -1; flex: none; max-width: 13rem; }
  .lever { min-height: 2.6rem; }
  .aids { flex-direction: row; }
  .aids button { flex-direction: column; gap: 0; min-width: 3rem; padding: 0 0.4rem; font-size: 0.75rem; line-height: 1.2; }
}

/* The lowest Sideways screens have no room for the tapestry. */
@media (height <= 339px) {
  .manned #tapestry { display: none; }
}
