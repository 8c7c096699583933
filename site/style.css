@import "stet/look";
@palette { color: #e0a040; gray: cool }

:root { --font-size: 14px; --font-heading: "Iowan Old Style", Palatino, Georgia, serif; }
html, body { height: 100%; margin: 0; overflow: hidden; background: #101116; }
main { display: grid; grid-template: minmax(0, 1fr) auto / minmax(0, 1fr); height: 100dvh; }

.stage { position: relative; user-select: none; }
.stage canvas { position: absolute; inset: 0; width: 100%; height: 100%; touch-action: none; cursor: crosshair; }
.stage canvas.liftable { cursor: grab; }
.stage .notice { position: absolute; inset: 45% 1rem auto; text-align: center; }
.toasts { --toasts-inset: 1rem 1rem auto auto; }
