@import "stet/look";
@import "./messages.css";

@palette { color: #e2b866; gray: cool }

:root {
  color-scheme: dark;
  --radius: 10px;
  --font-heading: "Iowan Old Style", "Palatino Linotype", Palatino, Georgia, serif;
  --night: #070a18;
  --dusk: #0d1329;
  --enamel: #121936;
  --brass: #e2bd78;
  --brass-line: #d6ae6840;
  --sunlight: #ffe8aa;
  --sunlight-wash: #ffe8aa30;
  --ivory: #f3ecdc;
  --mist: #a9b0cc;
  --rogue: #ff7a70;
  --helm-height: 8.8rem;
}

body {
  min-height: 100dvh;
  color: var(--ivory);
  background:
    url(/stars.svg),
    radial-gradient(ellipse at 35% 50%, #1c2250, transparent 65%),
    var(--night);
}

.app {
  --panel-width: clamp(19rem, 40vw, 24rem);
  --board-size: max(16rem, min(100dvh - 5.5rem, 94vw - var(--panel-width) - 2rem, 62rem));
  width: fit-content;
  margin-inline: auto;
  padding-inline: 1rem;
  color: var(--ivory);
  background: none;
}

.masthead {
  display: flex;
  align-items: center;
  justify-content: space-between;
  height: 4rem;
}

h1 { margin: 0; font-size: 1.5rem; font-weight: 500; letter-spacing: 0; white-space: nowrap }
h1 em { color: var(--rogue) }

.menu { display: flex }

/* A button in enamel, with a brass edge. :where lets a sheet's rule for a chosen one outrank this. */
.enamel { border: 1px solid var(--brass-line); background: var(--enamel); color: var(--ivory) }
.enamel:where(:hover:not(:disabled)) { border-color: var(--brass) }

dialog { border: 1px solid var(--brass-line); background: var(--dusk); color: var(--ivory) }
dialog > header {
  position: sticky;
  top: 0;
  display: flex;
  align-items: center;
  justify-content: space-between;
  gap: 1rem;
  margin-bottom: 0.75rem;
  background: inherit;
  box-shadow: 0 -1rem 0 0.6rem var(--dusk), 0 0 0 0.4rem var(--dusk);
}
dialog > header h2 { margin: 0; font-size: 1.6rem; font-weight: 500 }

main {
  display: grid;
  grid-template-columns: var(--board-size) var(--panel-width);
  grid-template-rows: 1fr auto auto 1fr;
  grid-template-areas: "stage ." "stage heading" "stage panel" "stage .";
  column-gap: min(3rem, 4vw);
}

.moon-amber { color: #ffc44d }
.moon-beryl { color: #58e0b0 }
.moon-cobalt { color: #8abaff }
.moon-dahlia { color: #de94ff }
.moon-rogue { color: var(--rogue) }
.moon-plain { color: #8c92a6 }

/* When the page is stacked, the dial leaves this much height for all else, and this gap above it. */
.stage { --around-dial: 22rem; --above-dial: 0.5rem }
.stage { grid-area: stage; position: sticky; top: 0.5rem; align-self: start }
.board { display: block; width: 100%; aspect-ratio: 1; height: auto; touch-action: manipulation; -webkit-tap-highlight-color: transparent }
.board.pointing { cursor: pointer }

.heading { grid-area: heading; display: grid; gap: 0.3rem }
.heading > * { margin: 0 }
h2, h3 { font-family: var(--font-heading); letter-spacing: 0 }
.heading h2 { font-size: 2.1rem; font-weight: 500; line-height: 1.15 }
.caption { color: var(--brass); font-size: 0.75rem; letter-spacing: 0.12em; text-transform: uppercase }
.advice { color: var(--mist); font-size: 1rem; line-height: 1.45 }
.advice strong { color: var(--ivory); font-weight: 600 }

/* Its gaps, here and below, are part of the room that controls.css and ending.css give a toast. */
.panel { grid-area: panel; display: grid; gap: 0.6rem; margin-top: 1rem }
.panel p { margin: 0 }

/* A window can be small in two ways, and a phone is often both.

   Short    It's no higher than 45rem, as on a phone or a small laptop, so type and gaps shrink.
   Stacked  It's upright, or narrower than the 39rem that the dial and the panel need to stand side
            by side, so the panel goes under the dial.

   A media query can't be given a name, so bench.css and messages.css repeat these two sizes. */

/* Short */
@media (max-height: 45rem) {
  .masthead { height: 3rem }
  .heading h2 { font-size: 1.6rem }
  .advice { font-size: 0.875rem; line-height: 1.3 }
  .panel { margin-top: 0.4rem; gap: 0.3rem }
}

/* Stacked */
@media (max-width: 39rem), (orientation: portrait) {
  .app { width: auto; max-width: 44rem; padding: 0 0.75rem 1.5rem }
  .masthead { height: 3.25rem }
  h1 { font-size: 1.15rem }
  main { grid-template: "heading" auto "stage" auto "panel" auto / minmax(0, 1fr) }
  .stage { position: static; width: min(100%, max(18rem, 100dvh - var(--around-dial))); margin: var(--above-dial) auto 0 }
  .panel { margin-top: 0.25rem; gap: 0.4rem }
  .heading h2 { font-size: 1.5rem }
  .advice { font-size: 0.9rem }
}
