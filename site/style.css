@import "stet/look";
@palette { color: #2bb8b0 }

:root { --ink: #eefcf6; --faint-ink: #b2dcd2; --sand: #c9f5e2; --gold: #ffdd70; --edge: 16px; }

html, body { margin: 0; height: 100%; overflow: hidden; background: #0f5a50; }
canvas { position: fixed; inset: 0; width: 100%; height: 100%; touch-action: none; cursor: crosshair; outline: none; }
h1, h2 { font-family: "Iowan Old Style", Palatino, Georgia, serif; font-weight: 500; }

.panel {
  position: fixed;
  border-radius: 14px;
  color: var(--ink);
  background: rgb(4 36 42 / 0.66);
  backdrop-filter: blur(10px);
  user-select: none;
}

.apology { inset: 40% 0 auto; margin: auto; width: fit-content; padding: 1rem 1.5rem; }

.heading {
  position: fixed;
  top: var(--edge);
  left: calc(var(--edge) + 4px);
  max-width: min(22rem, 100vw - 15rem);
  color: var(--ink);
  text-shadow: 0 1px 3px rgb(0 24 24 / 0.8), 0 0 18px rgb(0 24 24 / 0.7);
  pointer-events: none;
}
/* A soft shade keeps the words readable over a pale halo. */
.heading::before { content: ""; position: absolute; inset: -14px -20px -8px -40px; z-index: -1; background: rgb(4 36 42 / 0.55); filter: blur(20px); }
.heading h1 { margin: 0 0 2px; font-size: 1.7rem; font-style: italic; line-height: 1.15; }
.heading p { margin: 0; font-size: 0.9rem; }
.heading .legend { margin-top: 6px; color: var(--gold); }

.tally, .fish-card { padding: 10px 14px; font-size: 0.78rem; pointer-events: none; }
.tally, .fish-card dl {
  display: grid;
  grid-template-columns: auto auto;
  gap: 1px 14px;
  margin: 0;
  font-variant-numeric: tabular-nums;
}
.panel dt { color: var(--faint-ink); font-size: inherit; }
.panel dd { margin: 0; text-align: right; }

.tally { top: var(--edge); right: var(--edge); }
.tally .total { padding-bottom: 7px; }

.fish-card { bottom: calc(var(--edge) + 58px); left: var(--edge); width: 16.5rem; }
.fish-card h2 { margin: 0; font-size: 1.1rem; }
.fish-card p { margin: 0 0 6px; color: var(--gold); }
.fish-card button { position: absolute; top: 6px; right: 6px; pointer-events: auto; }
.fish-card progress { display: inline-block; width: 5.5rem; height: 6px; vertical-align: middle; }
.scare::-webkit-progress-value { background: #ff8f8a; }
.scare::-moz-progress-bar { background: #ff8f8a; }

.toolbar { inset: auto 0 var(--edge); display: flex; margin: auto; width: max-content; padding: 5px 0; }
.toolbar [role=group] { display: flex; gap: 2px; padding: 0 5px; }
.toolbar [role=group] + [role=group] { border-left: 1px solid rgb(255 255 255 / 0.14); }
.toolbar .ghost { min-height: 38px; padding: 0 11px; border-radius: 10px; color: inherit; }
.toolbar .ghost:hover, .toolbar .ghost[aria-expanded=true] { background: rgb(255 255 255 / 0.12); }
.toolbar .ghost[aria-pressed=true] { color: #06343a; background: var(--sand); }

dialog, [role=menu], .toast {
  --accent: #14505a;
  --border: #1d5560;
  --muted-foreground: var(--faint-ink);
  color: var(--ink);
  background: #08323a;
}
.toasts { --toasts-inset: auto var(--edge) 5rem auto; }

.help { width: min(54rem, 92vw); max-width: none; }
.help h2 { font-size: 1.4rem; outline: none; }
.help dl.shortcuts { display: grid; grid-template-columns: repeat(auto-fit, minmax(15rem, 1fr)); gap: 0 2rem; }

@media (max-width: 900px) {
  .toolbar .word { display: none; }
}

@media (max-width: 520px) {
  :root { --edge: 8px; }
  .heading { max-width: calc(100vw - 12.5rem); }
  .heading h1 { font-size: 1.15rem; }
  .heading p { font-size: 0.75rem; }
  .tally { gap: 0 8px; padding: 6px 10px; font-size: 0.66rem; }
  .toolbar [role=group] { gap: 0; padding: 0 2px; }
  .toolbar .ghost { width: 8vw; min-width: 0; padding: 0; }
}

/* A low window has room above a fish's card for only the legend. */
@media (max-height: 380px) {
  main:has(.fish-card) .heading > :not(.legend) { display: none; }
  main:has(.fish-card) .heading .legend { margin: 0; font-size: 0.75rem; }
}
