/* This row's height is part of a toast's room, both below and in ending.css. */
.turns { display: flex; align-items: center; gap: 0.9rem; color: var(--mist); white-space: nowrap }
.turns-left { min-width: 5.6rem }
.turns strong { color: var(--ivory); font-size: 1.25rem }

/* On a phone, the pips shrink to make room for the words. */
.pips { display: flex; flex: 1; align-items: center; width: 0; gap: 0.35rem }
.pips span { width: 0.75rem; aspect-ratio: 1; border: 1.5px solid var(--brass); border-radius: 50%; background: var(--brass); transition: opacity 0.4s }
.pips .spare { background: none }
.pips .spent { opacity: 0.2 }

/* Both lines fit in the row's height, so that a hint doesn't move the buttons. */
.par { flex: none; text-align: end; line-height: 1 }
.hinted { color: var(--sunlight); font-size: 0.75rem }

.helm { display: grid; align-content: space-between; min-height: var(--helm-height); gap: 0.4rem }
/* There's room for two lines, so that the buttons stay put as the words change. */
.outcome { display: flex; align-items: center; height: 2.2rem; font-size: 0.9rem; line-height: 1.2 }
.hint { color: var(--sunlight); font-weight: 600 }

/* On a phone, a toast lies here (messages.css). Its room is the outcome and the count of turns above
   it. If either shrinks, shrink this too, or a toast can cover the dial, which is a button. */
.outcome { anchor-name: --toast-line }
:global(.app):has(.outcome) { --toast-room: 4.2rem }

.moves { display: grid; grid-template-columns: repeat(3, 1fr); gap: 0.5rem }
.moves button { min-height: 2.75rem; padding-inline: 0.4rem }
.moves button[aria-pressed="true"]:enabled { border-color: var(--rogue); background: #4a1f2e }
.advance { min-height: 2.9rem; font-size: 1.05rem }

.tools { display: grid; grid-auto-flow: column; grid-auto-columns: 1fr }
