@import "stet/look";

/* Hi-vis yellow on coal. The styles of a single screen are in the .css file beside it. */
@palette { color: #f5b301; gray: warm }

:root {
  --font-size: 16px;
  --hazard-stripes: repeating-linear-gradient(-45deg, #f5b301 0 10px, #1c1917 10px 20px);
}

.card p, .lesson-rows p, .gate > aside > p { margin: 0 }
.alert { max-width: none; overflow-wrap: anywhere }
h1 { font-weight: 700; letter-spacing: -0.02em }

.brand { font-weight: 700 }
.who { flex-wrap: nowrap; justify-content: space-between; --gap: 0.25rem }
.who > a { display: flex; gap: 0.5rem; align-items: center; min-width: 0; color: inherit; text-decoration: none }
.who > a > .wide-only { overflow: hidden; text-overflow: ellipsis; white-space: nowrap }
.who > button { flex: none }
.form-card { max-width: 34rem }
.reading { width: 100%; max-width: 44rem; margin-inline: auto }
.back { display: inline-flex; flex: none; gap: 0.35rem; align-items: center; color: var(--muted-foreground); text-decoration: none }
.back:hover { color: var(--foreground) }
.big { height: auto; min-height: 3.25rem; padding-inline: 1.75rem; font-size: 1.1rem; font-weight: 600 }
.lesson-rows { display: grid; gap: 0.5rem; padding: 0; list-style: none }

.panels { display: grid; grid-template-columns: repeat(auto-fit, minmax(min(22rem, 100%), 1fr)); gap: 1rem }
.panels > * { align-content: start; min-width: 0; overflow-wrap: anywhere }
.cell-lines { display: grid; gap: 0.1rem; padding-block: 0.4rem; overflow-wrap: anywhere }
.cell-lines > :first-child { font-weight: 600 }
td.wrap, .areas, .own-areas, .audience { overflow-wrap: anywhere }
.mishap { display: grid; gap: 1rem; justify-items: center; padding: 20vh 1rem; text-align: center }
.wide-form { max-width: none }

/* For any text that was written in a box of several lines. */
.lines { white-space: pre-line }

/* Rows that each have some words, a figure beside them, and a bar or a note below. */
.ranked { display: grid; gap: 1rem; padding: 0; list-style: none }
.ranked > li { display: grid; grid-template-columns: 1fr auto; gap: 0.25rem 1rem; margin: 0 }
.ranked > li > b { font-variant-numeric: tabular-nums; font-weight: 600; white-space: nowrap }
.ranked > li > b ~ * { grid-column: 1 / -1 }
.ranked .badge { margin-inline-start: 0.5rem }

.gate { display: grid; grid-template-rows: auto 1fr; min-height: 100dvh }
.gate > aside {
  display: grid;
  gap: 1rem;
  align-content: center;
  padding: clamp(1.5rem, 5vw, 5rem);
  border-bottom: 12px solid;
  border-image: var(--hazard-stripes) 12;
  background: radial-gradient(circle at 20% 35%, #f5b30130, transparent 60%), var(--sidebar);
  color: var(--foreground);
}
.gate .brand { display: flex; gap: 0.5rem; align-items: center; color: inherit; font-size: 1.25rem; text-decoration: none }
.gate .brand > svg { color: #f5b301 }
.gate .motto { font-size: clamp(1.5rem, 4vw, 3.25rem); font-weight: 700; letter-spacing: -0.03em; line-height: 1.1 }
.gate > main { max-width: 28rem; align-self: center }
@media (min-width: 50rem) { .gate { grid-template: 1fr / 1fr 1fr } }

.sign-in { width: 100%; max-width: 24rem; margin-inline: auto }
.signed-out { visibility: hidden }
.sign-in-again { width: 26rem; border: 0; background: none; box-shadow: none }
.sign-in-again[open] { display: grid; gap: 1rem }
.sign-in-again > .row { order: -1 }
.sign-in-again::backdrop { background: var(--background) }
