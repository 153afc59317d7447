.right { border-inline-start: 4px solid var(--success-mark) }
textarea[rows="4"] { min-height: 9rem }
