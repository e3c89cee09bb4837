@import "stet/look";

@palette { color: #e2b866; gray: cool }

:root {
  color-scheme: dark;
  --radius: 10px;
  --font-heading: "Iowan Old Style", "Palatino Linotype", Palatino, Georgia, serif;
  --night: #070a18;
  --dusk: #0d1329;
  --enamel: #121936;
  --brass: #e2bd78;
  --brass-line: #d6ae6840;
  --sunlight: #ffe8aa;
  --sunlight-wash: #ffe8aa30;
  --ivory: #f3ecdc;
  --mist: #a9b0cc;
  --rogue: #ff7a70;
  --helm-height: 8.8rem;
}

body {
  min-height: 100dvh;
  color: var(--ivory);
  background:
    url(/stars.svg),
    radial-gradient(ellipse at 35% 50%, #1c2250, transparent 65%),
    var(--night);
}

.app {
  --panel-width: clamp(19rem, 40vw, 24rem);
  --board-size: max(16rem, min(100dvh - 5.5rem, 94vw - var(--panel-width) - 2rem, 62rem));
  width: fit-content;
  margin-inline: auto;
  padding-inline: 1rem;
  color: var(--ivory);
  background: none;
}

.masthead {
  display: flex;
  align-items: center;
  justify-content: space-between;
  height: 4rem;
}

h1 { margin: 0; font-size: 1.5rem; font-weight: 500; letter-spacing: 0; white-space: nowrap }
h1 em { color: var(--rogue) }

.menu { display: flex }

/* A button in enamel, with a brass edge. :where lets a sheet's rule for a chosen one outrank this. */
.enamel { border: 1px solid var(--brass-line); background: var(--enamel); color: var(--ivory) }
.enamel:where(:hover:not(:disabled)) { border-color: var(--brass) }

dialog { border: 1px solid var(--brass-line); background: var(--dusk); color: var(--ivory) }
dialog > header {
  position: sticky;
  top: 0;
  display: flex;
  align-items: center;
  justify-content: space-between;
  gap: 1rem;
  margin-bottom: 0.75rem;
  background: inherit;
  box-shadow: 0 -1rem 0 0.6rem var(--dusk), 0 0 0 0.4rem var(--dusk);
}
dialog > header h2 { margin: 0; font-size: 1.6rem; font-weight: 500 }

/* A made sky's link is wider than a phone. */
.toast { overflow-wrap: anywhere }

main {
  display: grid;
  grid-template-columns: var(--board-size) var(--panel-width);
  grid-template-rows: 1fr auto auto 1fr;
  grid-template-areas: "stage ." "stage heading" "stage panel" "stage .";
  column-gap: min(3rem, 4vw);
}

.moon-amber { color: #ffc44d }
.moon-beryl { color: #58e0b0 }
.moon-cobalt { color: #8abaff }
.moon-dahlia { color: #de94ff }
.moon-rogue { color: var(--rogue) }
.moon-plain { color: #8c92a6 }

.stage { grid-area: stage; position: sticky; top: 0.5rem; align-self: start }
.board { display: block; width: 100%; aspect-ratio: 1; height: auto; touch-action: manipulation; -webkit-tap-highlight-color: transparent }
.board.pointing { cursor: pointer }

.heading { grid-area: heading; display: grid; gap: 0.3rem }
.heading > * { margin: 0 }
h2, h3 { font-family: var(--font-heading); letter-spacing: 0 }
.heading h2 { font-size: 2.1rem; font-weight: 500; line-height: 1.15 }
.caption { color: var(--brass); font-size: 0.75rem; letter-spacing: 0.12em; text-transform: uppercase }
.advice { color: var(--mist); font-size: 1rem; line-height: 1.45 }
.advice strong { color: var(--ivory); font-weight: 600 }

.panel { grid-area: panel; display: grid; gap: 0.6rem; margin-top: 1rem }
.panel p { margin: 0 }

@media (max-height: 45rem) {
  .masthead { height: 3rem }
  .heading h2 { font-size: 1.6rem }
  .advice { font-size: 0.875rem; line-height: 1.3 }
  .panel { margin-top: 0.4rem; gap: 0.3rem }
}

/* The dial and the panel need 39rem to stand side by side. */
@media (max-width: 39rem), (orientation: portrait) {
  .app { width: auto; max-width: 44rem; padding: 0 0.75rem 1.5rem }
  .masthead { height: 3.25rem }
  h1 { font-size: 1.15rem }
  main { grid-template: "heading" auto "stage" auto "panel" auto / minmax(0, 1fr) }
  .stage { position: static; width: min(100%, max(18rem, 100dvh - 22rem)); margin: 0.5rem auto 0 }
  .panel { margin-top: 0.25rem; gap: 0.4rem }
  .heading h2 { font-size: 1.5rem }
  .advice { font-size: 0.9rem }
}

/* While this is hidden, Stet shows its messages at the foot of the window. */
.trouble { display: none }

/* A phone has no corner to spare, so a toast lies over the words above the main buttons, and scrolls
   with them. It's never higher than the room that's clear of buttons there. */
@media (max-width: 39rem), (orientation: portrait), (max-height: 45rem) {
  .trouble { display: block; margin-inline-end: auto; font-size: 0.8rem; line-height: 1.15 }
  .trouble > * { display: flex; align-items: center; padding-left: 0.5rem; border: 1px solid var(--border); border-radius: var(--radius); background: var(--destructive-soft) }
  .masthead:has(.trouble) h1 { width: 0; overflow: hidden }

  @supports (anchor-name: --toast-line) {
    .outcome, .ending p, .feedback { anchor-name: --toast-line }
    .app:has(.outcome) { --toast-room: 4.2rem }
    .app:has(.ending) { --toast-room: 7rem }
    .app:has(.feedback) { --toast-room: 2.2rem }
    .toasts { --toasts-inset: auto anchor(right) anchor(bottom) anchor(left); position-anchor: --toast-line; width: auto }
    .toast { align-items: safe center; max-height: var(--toast-room); margin: 0; padding-block: 0.2rem; border-radius: 4px; overflow-y: auto; font-size: 0.85rem; line-height: 1.2; animation: none }

    /* The newest is first. */
    .toast:not(:first-child), dialog .toast { display: none }
  }
}
