.tile { display: grid; flex: none; place-items: center; width: 2.75rem; height: 2.75rem; border-radius: 0.6rem }
.tile :global(svg) { width: 1.4rem; height: 1.4rem }
.topic-ground { background: var(--warning-soft); color: var(--warning) }
.topic-air { background: var(--tint-1); color: var(--ink-1) }
.topic-vehicles { background: var(--tint-2); color: var(--ink-2) }
.topic-isolation { background: var(--tint-3); color: var(--ink-3) }
.topic-blasting { background: var(--tint-4); color: var(--ink-4) }
.topic-emergency { background: var(--tint-5); color: var(--ink-5) }
.topic-health { background: var(--tint-6); color: var(--ink-6) }
.topic-general { background: var(--secondary); color: var(--foreground) }

/* The whole row is the link's target, so that it can be hit with a glove on. */
li { position: relative; display: flex; gap: 0.9rem; align-items: center; padding: 0.8rem 1rem; border: 1px solid var(--border); border-radius: 0.75rem; background: var(--card) }
li:hover { border-color: var(--input) }
li > div { flex: 1; min-width: 0 }
li a { color: inherit; font-weight: 600; text-decoration: none; overflow-wrap: anywhere }
li a::after { content: ""; position: absolute; inset: 0 }
li p { display: flex; flex-wrap: wrap; gap: 0.1rem 0.5rem; align-items: center; color: var(--muted-foreground) }

.sheet { position: relative; overflow: hidden; overflow-wrap: anywhere }
.sheet.critical { padding-top: 2rem }
.sheet.critical::before { content: ""; position: absolute; inset: 0 0 auto; height: 10px; background: var(--hazard-stripes) }
.sheet h1 { font-size: 1.6rem }
.lesson-text { font-size: 1.1rem; line-height: 1.55 }
