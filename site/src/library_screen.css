input[type=search] { width: 100%; max-width: none; min-height: 2.75rem }
.stats { grid-template-columns: repeat(3, 1fr) }

/* A line with a dot for each answer, and a hollow one for the next. */
.history { padding: 0; list-style: none }
.history > li { position: relative; margin: 0; padding: 0.35rem 0 0.35rem 1.75rem }
.history > li::before { content: ""; position: absolute; z-index: 1; top: calc(50% - 7px); left: 0; box-sizing: border-box; width: 14px; height: 14px; border: 2px solid var(--input); border-radius: 50%; background: var(--card) }
.history > li:not(:last-child)::after { content: ""; position: absolute; top: 50%; left: 6px; width: 2px; height: 100%; background: var(--border) }
.history > .right::before { border: 0; background: var(--success-mark) }
.history > .missed::before { border: 0; background: var(--warning-mark) }
