.stars { display: inline-flex; gap: 0.1em; color: #59608a }
.stars span { display: flex }
.stars :global(svg) { width: 1em; height: 1em }
.earned { color: #ffd772 }
.earned :global(svg) { fill: currentColor }
