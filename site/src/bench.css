.heading { grid-template-columns: 1fr auto; align-items: center; gap: 0 }
h2 { outline: none }
.verdict { grid-column: 1 / -1; color: var(--mist); font: 1.25rem / 1.5 var(--font-heading) }
.verdict.playable { color: var(--sunlight) }

/* When the page is stacked, there's less to fit around the dial than in the game, so its slots can
   be larger. A finger gets taller buttons, which take some of that back. */
.stage { --around-dial: 20.5rem; --above-dial: 0.2rem }

@media (pointer: coarse) {
  .stage { --around-dial: 21.25rem }
}

.pieces { display: grid; grid-auto-flow: column; grid-auto-columns: minmax(0, 1fr); gap: 0.2rem }
.pieces label {
  position: relative;
  display: grid;
  grid-template-columns: none;
  justify-items: center;
  gap: 0.3rem;
  margin: 0;
  padding: 0.55rem 0 0.4rem;
  border-radius: var(--radius);
  font-size: 0.72rem;
  line-height: 1;
}
.pieces label:has(:checked) { border-color: var(--brass); background: #3b3550; box-shadow: 0 0 0 1px var(--brass) }
.pieces label:has(:focus-visible) { outline: 2px solid var(--ivory); outline-offset: 1px }
.pieces input { position: absolute; inset: 0; width: 100%; height: 100%; margin: 0; opacity: 0; cursor: pointer }

.token { display: grid; place-content: center; width: 1.6rem; height: 1.6rem; border-radius: 50%; pointer-events: none }
.token.ball { background: radial-gradient(circle at 30% 28%, #fff9, transparent 45%, #070a1899), currentColor }
.token b { color: var(--night); font: 700 0.9rem / 1 var(--font-heading) }
.token :global(svg) { width: 1.15rem; height: 1.15rem; color: #fff; stroke-width: 2.5 }

/* There's room for two lines, so that the buttons stay put as the words change. */
.feedback { display: grid; align-content: center; min-height: 2.2rem; color: var(--mist); font-size: 0.9rem; line-height: 1.2 }
.found { color: var(--sunlight) }
.done { color: #8be8c4 }
.complaint { color: #ffb0a8; font-weight: 600 }

/* On a phone, a toast lies here (messages.css). The pieces are just above, so its room is only the
   feedback's own height. If that shrinks, shrink this too, or a toast will cover them. */
.feedback { anchor-name: --toast-line }
:global(.app):has(.feedback) { --toast-room: 2.2rem }

.switches { display: grid; grid-template-columns: 1fr 1fr; gap: 0.5rem }
.switches label { align-items: center; min-height: 2rem; margin: 0; cursor: pointer }

.tools { display: flex; justify-content: space-between }
.tools button { gap: 0.3rem; padding-inline: 0.35rem; white-space: nowrap }
.where { color: var(--brass) }

.offers { display: grid; grid-auto-flow: column; grid-auto-columns: 1fr; gap: 0.5rem }
.offers button { min-height: 2.75rem; padding-inline: 0.4rem; white-space: nowrap }

.uncopied { font-weight: 400 }
.uncopied span { color: var(--ivory); word-break: break-all; user-select: all }

/* Short, as in style.css. */
@media (max-height: 45rem) {
  .verdict { font-size: 1.1rem; line-height: 1.3 }
  .pieces label { gap: 0.15rem; padding: 0.3rem 0 0.25rem }
  .panel { gap: 0.2rem }
}

/* Short or narrow, where a link has only the feedback's own room. That isn't every stacked window,
   since an upright tablet's panel is wide enough for a link at full size. */
@media (max-width: 39rem), (max-height: 45rem) {
  .uncopied { font-size: 0.72rem; line-height: 1.1 }
}

/* A contrast theme takes away backgrounds and shadows, so these are drawn in its own colors. */
@media (forced-colors: active) {
  .pieces label:has(:checked) { forced-color-adjust: none; border-color: Highlight; background: Highlight; color: HighlightText; box-shadow: none }
  .pieces label:has(:focus-visible) { outline-color: CanvasText }
  .token, .token b, .token :global(svg) { color: inherit }
  .token.ball { border: 2px solid; background: none }
  .token.moon-plain { forced-color-adjust: preserve-parent-color; background: currentColor }
}
