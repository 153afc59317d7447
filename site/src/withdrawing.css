.notice { border-color: var(--destructive); background: var(--destructive-soft) }
.notice > div { flex: 1 1 16rem; overflow-wrap: anywhere }
.notice h2 { margin: 0 0 0.25rem; color: var(--destructive) }
.notice > button { min-height: 2.75rem; border: 1px solid var(--input); background: var(--card) }
