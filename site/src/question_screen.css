.progress { flex-wrap: nowrap; justify-content: space-between; --gap: 2rem }

form { max-width: none }
form > button { width: 100% }
fieldset { display: grid; gap: 0.6rem }
legend { margin-bottom: 0.75rem; font-size: 1.2rem; font-weight: 600; overflow-wrap: anywhere }

.choice { display: flex; gap: 0.8rem; align-items: center; min-height: 3.5rem; padding: 0.7rem 1rem; border: 2px solid var(--border); border-radius: 0.75rem; background: var(--card); cursor: pointer; overflow-wrap: anywhere }
.choice > input { flex: none; margin: 0 }
.choice:hover { border-color: var(--input) }
.choice:has(:checked) { border-color: var(--ring); background: var(--selected) }

.verdict { overflow-wrap: anywhere }
.verdict h2 { display: flex; gap: 0.5rem; align-items: center; outline: none; color: var(--warning); font-size: 1.35rem }
.verdict.right h2 { color: var(--success) }
.prompt { font-weight: 600 }
dl { display: grid; grid-template-columns: 1fr; gap: 0.5rem }
dl > div { display: block; padding: 0.6rem 1rem; border-radius: 0.6rem; background: var(--secondary) }
dl > .right { background: var(--success-soft) }
dt { color: var(--muted-foreground); font-size: 0.85rem }
dl > .right > dd { font-weight: 600 }
