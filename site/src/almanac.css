.almanac { padding: 0.7rem 0.75rem; border: 1px solid var(--brass-line); border-radius: var(--radius); background: var(--dusk) }
header { display: flex; align-items: baseline; justify-content: space-between; margin-bottom: 0.4rem }
h3 { margin: 0; color: var(--brass); font-size: 1.1rem; font-weight: 500 }
p { color: var(--mist); font-size: 0.78rem }

table { width: 100%; margin-bottom: 0.5rem; table-layout: fixed; border-collapse: collapse; font-variant-numeric: tabular-nums }
th, td { height: 1.55rem; padding: 0; border: 0; background: none; color: inherit; font-size: 0.9rem; text-align: center; vertical-align: middle; white-space: nowrap }
th:first-child { width: 3.3rem; font-size: 0.8rem; text-align: left }
thead th { color: var(--mist); font-size: 0.72rem; font-weight: 400 }
td small { color: var(--ivory); font-size: 0.7rem }

.past { opacity: 0.55 }
.now { background: #ffffff14; font-weight: 700 }
.eclipse { background: var(--sunlight-wash); box-shadow: inset 1px 0 var(--sunlight), inset -1px 0 var(--sunlight); font-weight: 700 }
.bright, th.eclipse { color: var(--sunlight) }
