.banner {
  padding: clamp(1.25rem, 4vw, 2.25rem);
  border: 1px solid var(--border);
  border-radius: 1rem;
  background: radial-gradient(circle at 92% 0, #f5b30155, transparent 55%), var(--card);
  color: var(--foreground);
}

.banner > a { align-self: start; justify-self: start }

.lamps { display: flex; gap: 0.35rem; width: 100%; max-width: 22rem }
.lamps > span { flex: 1; height: 0.55rem; border-radius: 1rem; background: color-mix(in srgb, var(--foreground) 20%, transparent) }
.lamps > .lit { background: #f5b301; box-shadow: 0 0 0.6rem #f5b30188 }
