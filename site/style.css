@import "stet/look";

@palette { color: #e6b450; gray: cool }

html, body { margin: 0; height: 100%; overflow: hidden; }

main { position: fixed; inset: 0; display: flex; flex-direction: column; background: #12141f; }
canvas { display: block; width: 100%; }

.yard { position: relative; flex: 1; min-height: 0; }
.yard:focus-visible { outline: none; }
.yard:focus-visible::after { content: ""; position: absolute; inset: 0; border: 2px solid #e6b450; pointer-events: none; }
#yard { position: absolute; inset: 0; height: 100%; touch-action: none; }
#tapestry { flex: none; height: clamp(84px, 23vh, 250px); }
#yard.pointing { cursor: pointer; }
#yard.carrying { cursor: grabbing; }
#hint { position: absolute; bottom: 0.4rem; left: 50%; translate: -50%; width: max-content; max-width: calc(100% - 15rem); margin: 0; padding: 0.15rem 0.9rem; border-radius: 1rem; background: #12141fcc; color: #f6ecd2; font-size: 0.85rem; text-align: center; pointer-events: none; }
/* In their usual corner, they would cover the controls at the end of the last siding. */
.yard > div.zoomable-buttons { left: 0.5rem; right: auto; }
.no-gpu { position: absolute; inset: 40% 0 auto; text-align: center; }

main > header { display: flex; flex-wrap: wrap; align-items: center; gap: 0.4rem 1.5rem; padding: 0.5rem 1rem; border-bottom: 2px solid #8c2f35; color: #f6ecd2; }
h1 { margin: 0; font: italic 700 1.4rem/1 Georgia, "Liberation Serif", serif; color: #e6b450; white-space: nowrap; }

.news { flex: 1; min-width: 0; line-height: 1.35; }
.news > * { display: block; margin: 0; overflow: hidden; text-overflow: ellipsis; white-space: nowrap; }

.scores { order: 2; display: flex; flex-basis: 100%; flex-wrap: wrap; gap: 0 1.5rem; line-height: 1.35; }
#standing { color: #e6b450; }
#tally { order: 1; margin-left: auto; }

.steps small { display: block; line-height: 1.3; white-space: nowrap; }
.steps ol { display: flex; gap: 1rem; max-width: min(21rem, 48vw); margin: 0; padding: 0; overflow: auto hidden; scrollbar-width: thin; list-style: none; }
.steps li { position: relative; flex: none; min-width: 1.8rem; margin: 0; border: 1px dashed #8a8a9c; border-radius: 1rem; font-weight: 600; line-height: 1.25rem; text-align: center; }
.steps li + li::before { content: "›" / ""; position: absolute; left: -0.7rem; color: #8a8a9c; }
.steps li.done { border: 1px solid transparent; background: #f6ecd2; color: #14121c; }
.steps li.whole { border-color: #e6b450; }
.steps li.whole.done { background: #e6b450; }

.controls { display: flex; align-items: center; gap: 0.4rem; }

#box-toggle[aria-pressed="true"] { background: #e6b450; color: #14121c; }

.signal-box { flex: none; display: grid; grid-template: "queue levers aids" / minmax(0, 1fr) min(36rem, 55%) auto; align-items: center; gap: 0.35rem 1rem; padding: 0.4rem 1rem; border-top: 2px solid #8c2f35; color: #f6ecd2; }
/* The levers take most of their room from the tapestry, which shrinks further to spare the yard. */
.signal-box + #tapestry { flex-shrink: 1; height: clamp(48px, 23vh - 60px, 250px); min-height: 32px; }
.manned .yard { min-height: 120px; }
.signal-box button { touch-action: manipulation; }
.queue { grid-area: queue; min-width: 0; }
#prompt { margin: 0; line-height: 1.35; }
.queue ol { display: flex; gap: 0.2rem; height: 2.2rem; margin: 0; padding: 0.25rem; box-sizing: border-box; overflow: auto hidden; scrollbar-width: none; list-style: none; }
.queue li { flex: none; margin: 0; }
.queue li:first-child .car { margin-right: 0.25rem; outline: 2px solid #f6ecd2; outline-offset: 1px; }
.levers { grid-area: levers; display: grid; grid-template-columns: repeat(8, minmax(0, 1fr)); gap: 0.25rem; }
.lever { display: flex; flex-wrap: wrap; justify-content: center; align-items: center; gap: 0.1rem 0.3rem; min-width: 0; height: auto; padding: 0.3rem 0; border: 1px solid #e6b450; }
.lever strong { font-size: 1.1rem; line-height: 1.2; }
.lever small { flex-basis: 100%; color: inherit; font-size: 0.8rem; line-height: 1.2; white-space: nowrap; }
.lever .car, .vacant { width: 1.8rem; height: 1.4rem; line-height: 1.4rem; }
.vacant { box-sizing: border-box; border: 1px dashed #8a8a9c; border-radius: 0.3rem; }
.lever.spent { border-color: transparent; color: #a5a5b5; }
.lever.lit { background: #e6b450; color: #14121c; box-shadow: 0 0 0.7rem 0.1rem #e6b450; }
.aids { grid-area: aids; display: flex; gap: 0.4rem; }

.sidings { --gap: 0.35rem; }
.siding { display: grid; grid-template-columns: 1rem 1fr 1.4rem auto; align-items: center; gap: 0.6rem; }

dialog.help h2 { outline: none; }
dialog.help dl { columns: 15rem; display: block; }
dialog.train, dialog.help { width: min(44rem, 100vw - 1rem); max-width: none; }
.car { display: block; width: 2.2rem; border-radius: 0.3rem; color: #14121c; font-weight: 700; line-height: 1.7rem; text-align: center; }
.stretch { display: block; width: 2.2rem; line-height: 1.1; text-align: center; }

@media (max-width: 1340px) {
  main > header { row-gap: 0.2rem; }
  h1 { flex: 1; }
  .news { order: 2; display: flex; flex-basis: 100%; gap: 1rem; }
}

@media (max-width: 1000px) {
  .controls .wide-only { display: none; }
  .signal-box { column-gap: 0.5rem; padding-inline: 0.5rem; }
  #prompt { font-size: 0.85rem; }
  .lever { column-gap: 0.15rem; }
  .aids { flex-direction: column; gap: 0.15rem; }
  .aids button { min-height: 0; height: 1.7rem; }
}

@media (max-width: 820px) {
  main > header { gap: 0.4rem 0.8rem; padding-inline: 0.7rem; }
  .news { display: block; font-size: 0.85rem; }
  .scores { order: 4; column-gap: 0.8rem; font-size: 0.85rem; }
  #tally { order: 0; }
  .controls { order: 3; flex-basis: 100%; justify-content: space-between; gap: 0.2rem; }
}

@media (max-width: 820px) and (min-height: 561px), (max-width: 567px) and (min-height: 441px) {
  .signal-box { grid-template: "queue" "levers" "aids" / minmax(0, 1fr); padding-inline: 0.4rem; }
  .signal-box + #tapestry { height: clamp(48px, 15vh, 250px); }
  .levers { gap: 0.15rem; }
  .lever { flex-flow: column nowrap; }
  .lever small { flex-basis: auto; font-size: min(0.75rem, 3.3vw); }
  .aids { flex-direction: row; gap: 0.4rem; }
  .aids button { flex: 1; height: 2.5rem; }
}

@media (max-width: 820px), (max-height: 560px) {
  #hint { top: 0.4rem; bottom: auto; max-width: calc(100% - 1rem); font-size: 0.75rem; }
  /* Beside the levers, the yard has no room to spare for it. */
  .manned #hint { display: none; }
}

@media (max-width: 440px) {
  .controls > button, .controls .segmented button { flex: 1 1 0; min-width: 0; padding-inline: 0; }
  .controls .segmented { flex: 3 1 0; }
  .steps ol:has(li:nth-child(5)) { gap: 0.7rem; }
  .steps ol:has(li:nth-child(5)) li { min-width: 1.55rem; }
  .steps ol:has(li:nth-child(5)) li::before { left: -0.55rem; }
}

/* On a small screen, the header and the signal box are packed closer, to leave room for the yard. */
@media (max-width: 567px) and (max-height: 660px), (max-width: 820px) and (max-height: 560px), (max-height: 440px) {
  .manned > header { gap: 0.15rem 0.5rem; padding: 0.15rem 0.5rem; }
  .manned h1 { font-size: 1.1rem; }
  .manned #steps-label { display: none; }
  .manned :is(.news, .scores, #prompt) { font-size: 0.85rem; line-height: 1.2; }
  .manned .steps ol { gap: 0.7rem; scrollbar-width: none; }
  .manned .steps li { min-width: 1.55rem; }
  .manned .steps li + li::before { left: -0.55rem; }

  .signal-box { gap: 0.15rem 0.4rem; padding: 0.15rem 0.25rem; }
  .signal-box + #tapestry { height: 48px; }
  .queue ol { height: 1.8rem; }
  .queue .car { width: 1.9rem; line-height: 1.3rem; }
  .levers { gap: 0.15rem; }
  .lever { gap: 0 0.15rem; padding: 0.1rem 0; }
  .lever strong { font-size: 1rem; }
  .lever .car, .vacant { width: 1.6rem; height: 1.3rem; line-height: 1.3rem; }
  .aids button { min-height: 2.2rem; height: auto; }
}

/* If it's on its side, the title goes too, and what's left is put side by side. */
@media (min-width: 568px) and (max-width: 820px) and (max-height: 560px), (max-height: 440px) {
  .manned > header { display: grid; grid-template: "name controls" "steps controls" "activity activity" "scores scores" / minmax(0, 1fr) min(27rem, 58%); row-gap: 0; }
  .manned :is(h1, .controls .wide-only) { display: none; }
  .manned .news { display: contents; }
  .manned .news strong { grid-area: name; }
  .manned .steps { grid-area: steps; }
  .manned #activity { grid-area: activity; }
  .manned .scores { grid-area: scores; }
  .manned .controls { grid-area: controls; gap: 0.2rem; }
  .manned .controls > button, .manned .segmented button { flex: 1 1 0; min-width: 0; min-height: 0; height: auto; padding-inline: 0; }
  .manned .controls > button, .manned .segmented { height: 2.4rem; }
  .manned .segmented { flex: 3 1 0; }

  .signal-box { grid-template: "queue queue" "levers aids" / minmax(0, 1fr) auto; align-items: stretch; }
  .queue { display: flex; align-items: center; gap: 0.5rem; }
  /* That's six cars, with no part of a seventh. */
  .queue ol { order: -1; flex: none; max-width: 13rem; }
  .lever { min-height: 2.6rem; }
  .aids { flex-direction: row; gap: 0.15rem; }
  .aids button { flex-direction: column; gap: 0; min-width: 3rem; padding: 0 0.4rem; font-size: 0.75rem; line-height: 1.2; }
}

@media (max-height: 339px) {
  .signal-box + #tapestry { display: none; }
}
