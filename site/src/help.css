.help { width: min(36rem, 100vw - 1rem); max-width: none }
p, ol { margin: 0 0 0.9rem; color: #c9cee2; line-height: 1.5 }
ol { display: grid; gap: 0.5rem; padding-left: 1.4rem }
li::marker { color: var(--brass); font-family: var(--font-heading); font-weight: 700 }
h3 { margin: 1.25rem 0 0.5rem; color: var(--brass); font-size: 1.3rem; font-weight: 500; scroll-margin-top: 4rem }
li strong, p strong:not([class]) { color: var(--ivory) }
.keys { padding-top: 0.75rem; border-top: 1px solid var(--brass-line) }

@media (hover: none) {
  .keys { display: none }
}
