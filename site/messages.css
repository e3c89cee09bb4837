/* Where messages go: a toast, and the trouble that Stet reports, such as that storage is full. */

/* A made sky's link is wider than a phone. */
.toast { overflow-wrap: anywhere }

/* While this is hidden, Stet shows its messages at the foot of the window. */
.trouble { display: none }

/* Stacked or short, as style.css has them. Either way there are buttons at the foot of the window,
   so a message can't go there. */
@media (max-width: 39rem), (orientation: portrait), (max-height: 45rem) {
  /* Trouble stays until it's dismissed, so it takes the title's place. */
  .trouble { display: block; margin-inline-end: auto; font-size: 0.8rem; line-height: 1.15 }
  .trouble > * { display: flex; align-items: center; padding-left: 0.5rem; border: 1px solid var(--border); border-radius: var(--radius); background: var(--destructive-soft) }
  .masthead:has(.trouble) h1 { width: 0; overflow: hidden }

  /* A toast lies over the words above the main buttons, and scrolls with them. Each screen's own
     sheet names those words --toast-line, and sets --toast-room to the height that's clear of
     buttons, from their foot upward. */
  @supports (anchor-name: --toast-line) {
    .toasts { --toasts-inset: auto anchor(right) anchor(bottom) anchor(left); position-anchor: --toast-line; width: auto }
    .toast { align-items: safe center; max-height: var(--toast-room); margin: 0; padding-block: 0.2rem; border-radius: 4px; overflow-y: auto; font-size: 0.85rem; line-height: 1.2; animation: none }

    /* The newest is first. */
    .toast:not(:first-child), dialog .toast { display: none }
  }
}
