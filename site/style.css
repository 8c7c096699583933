@import "stet/look";
@palette { color: #e0a040; gray: cool }

:root { --font-size: 14px; --font-heading: "Iowan Old Style", Palatino, Georgia, serif; }
html, body { height: 100%; margin: 0; overflow: hidden; background: #101116; }
main { display: grid; grid-template: minmax(0, 1fr) auto / minmax(0, 1fr); height: 100dvh; }

.stage { position: relative; user-select: none; }
.stage canvas { position: absolute; inset: 0; width: 100%; height: 100%; touch-action: none; cursor: crosshair; }
.stage canvas.liftable { cursor: grab; }
.stage canvas:focus-visible { outline-offset: -2px; }
.stage #keys { position: absolute; top: 0.5rem; left: 50%; translate: -50%; margin: 0; padding: 0.2rem 0.7rem; border-radius: 4px; white-space: nowrap; background: #101116; pointer-events: none; z-index: 1; }
.stage canvas:not(:focus-visible) + #keys { display: none; }
.stage .notice { position: absolute; inset: 45% 1rem auto; text-align: center; }
.stopped { width: fit-content; text-align: center; }
.stopped p { margin: 0 0 1rem; }

/* Messages lie over the hearth. The one with Undo is on top, so others can't push it onto the shelf or the bar. */
.toasts { --toasts-inset: 0 auto auto 0.5rem; max-width: calc(var(--hearth-width) - 1rem); }
.toast:has(button ~ button) { order: -1; }
.toast kbd { display: none; }

@media (max-width: 740px), (max-height: 450px) {
  .toast { gap: 0.3rem; margin-top: 0.25rem; padding: 0.3rem 0.3rem 0.3rem 0.6rem; font-size: 0.85rem; line-height: 1.25; }
}
