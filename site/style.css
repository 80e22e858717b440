@import "stet/look";
@palette { color: #2bb8b0 }

html, body { margin: 0; height: 100%; overflow: hidden; background: #0f5a50; }
canvas { position: fixed; inset: 0; width: 100%; height: 100%; touch-action: none; cursor: crosshair; }

.apology { position: fixed; inset: 40% 0 auto; margin: auto; width: fit-content; padding: 1rem 1.5rem; }
