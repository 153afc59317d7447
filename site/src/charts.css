/* Right and missed differ in lightness as well as hue, for readers who can't tell red from green. */
.bar, .weeks, .legend { --fill: #f5b301 }
.good { --fill: light-dark(#1f6f50, #2f8f69) }

.bar { height: 0.5rem; overflow: hidden; border-radius: 1rem; background: var(--secondary) }
.bar > span { display: block; height: 100%; border-radius: inherit; background: var(--fill) }

.weeks { display: grid; grid-auto-columns: minmax(0, 1fr); grid-auto-flow: column; padding: 0; list-style: none; text-align: center }
.weeks > li { margin: 0 }
.weeks small { color: var(--muted-foreground); font-size: clamp(0.62rem, 2.4vw, 0.8rem); white-space: nowrap }
.column { display: flex; flex-direction: column; justify-content: end; align-items: center; height: 9.5rem; border-bottom: 1px solid var(--border) }
.column > b { font-size: 0.8rem; font-weight: 600 }
.column > span { width: 70%; max-width: 3.5rem; background: var(--fill); print-color-adjust: exact }

.legend { display: flex; flex-wrap: wrap; gap: 0.25rem 1rem; color: var(--muted-foreground); font-size: 0.85rem }
.legend > span::before { content: ""; display: inline-block; width: 0.7em; height: 0.7em; margin-inline-end: 0.4em; border-radius: 2px; background: var(--fill) }
