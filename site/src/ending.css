.ending { display: grid; align-content: space-between; gap: 0.25rem; min-height: var(--helm-height); scroll-margin-top: 2rem; animation: appear 0.5s }
header { display: flex; align-items: center; justify-content: space-between; font-size: 1.5rem }
h3 { margin: 0; color: var(--sunlight); font-size: 1.7rem; font-weight: 500 }
p { color: var(--mist); font-size: 0.9rem }
.onward { display: grid; grid-template-columns: 1fr auto; gap: 0.5rem }
button { min-height: 2.9rem; font-size: 1.05rem }

/* On a phone, a toast lies here (messages.css). Its room is the sentence, the heading and the count
   of turns above them. If any shrinks, shrink this too, or a toast can cover the dial, which is a
   button. Keep the ending's own buttons below the sentence. */
.ending p { anchor-name: --toast-line }
:global(.app):has(.ending) { --toast-room: 7rem }

@keyframes appear { from { opacity: 0 } }
