.picker { width: min(54rem, 100vw - 1rem); max-width: none }
h3 { margin: 1rem 0 0.4rem; color: var(--brass); font-size: 1.05rem; font-weight: 500 }
.total { margin: 0 0 0 auto; color: var(--mist) }

.extras { display: grid; grid-template-columns: repeat(4, 1fr); gap: 0.5rem; margin: 0 }
.extras button { min-height: 2.75rem }

.tiles { display: grid; grid-template-columns: repeat(6, minmax(0, 1fr)); gap: 0.5rem; margin: 0 }
.tile { display: grid; justify-items: center; justify-content: stretch; gap: 0.2rem; height: auto; padding: 0.4rem 0.2rem; font-size: 0.75rem; white-space: normal }
button.tile[aria-current="true"] { border-color: var(--brass); background: #242c55 }
.name { line-height: 1.2 }
.thumbnail { width: 3.4rem; height: 3.4rem; fill: currentColor }
.lane { fill: none; stroke: #d6ae6866; stroke-width: 12 }

.shelf { display: flex; flex-wrap: wrap; align-items: baseline; column-gap: 0.75rem; outline: none }
.shelf p { margin: 0; color: var(--mist); font-size: 0.85rem }
.shelf ul { width: 100%; padding: 0; list-style: none }
.shelf li { display: grid; gap: 0.15rem; margin: 0 }
.shelf .ghost { color: var(--mist); font-size: 0.75rem }

@media (max-width: 54rem) {
  .extras { grid-template-columns: 1fr 1fr }
}

@media (max-width: 30rem) {
  .extras button:nth-child(-n + 2) { grid-column: span 2 }
}

@media (max-width: 44rem) {
  .tiles { grid-template-columns: repeat(3, minmax(0, 1fr)) }
}
