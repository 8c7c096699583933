.over { position: absolute; display: flex; align-items: end; justify-content: center; container-type: size; pointer-events: none; }
.over > * { pointer-events: auto; }

.niche { position: absolute; inset: 0; display: flex; align-items: end; justify-content: center; width: 100%; padding: 0 0 2cqh; background: none; cursor: zoom-in; }

/* A label never leaves its niche. If it's too long, the weight takes a second line. */
.plate {
  display: flex;
  flex-wrap: wrap;
  justify-content: center;
  gap: 0 0.25em;
  max-width: calc(100cqw - 2px);
  padding: 0.15em min(0.7em, 3cqw);
  border-radius: 2px;
  font: 600 max(9px, min(5.6cqh, 10cqw)) / 1.15 var(--font-heading);
  white-space: normal;
  overflow-wrap: anywhere;
  color: #241704;
  background: linear-gradient(#d2b06a, #9d7a38);
  box-shadow: 0 1px 2px #000a;
}
.plate span { display: flex; align-items: center; gap: 0.3em; }
.plate :global(svg) { flex: none; width: 1em; height: 1em; }
.plate :global(svg), .actions [aria-pressed=true] :global(svg) { fill: currentColor; }
.niche:hover .plate, .niche[aria-pressed=true] .plate { filter: brightness(1.3); }

section { display: flex; flex: 1; flex-wrap: wrap; align-items: end; justify-content: space-between; gap: 0.4rem; padding: 0.9rem 1.5rem; }
h2, p { margin: 0; }
p { color: var(--muted-foreground); }
.actions { display: flex; flex-wrap: wrap; gap: 0.4rem; }

/* These fit in the corners that the round pot leaves free. */
h1, .hint { position: absolute; margin: 2.4cqmin 3cqmin; pointer-events: none; text-shadow: 0 1px 4px black; }
h1 { top: 0; left: 0; width: min-content; font: 500 4cqmin / 1.1 var(--font-heading); color: #ecd9b0; }
h2 { font: 500 1.35rem / 1.3 var(--font-heading); color: #ecd9b0; }
.hint { bottom: 0; left: 0; width: 7.6em; font-size: max(10px, 2.1cqmin); line-height: 1.3; }
.hint + .hint { right: 0; left: auto; text-align: right; }

/* On a small hearth, the card leaves all the room that it can to the specimen. */
@container (max-width: 580px) {
  section { justify-content: center; gap: 0.25rem; padding: 0.2rem 0.4rem 0.5rem; }
  hgroup { display: flex; flex: 100%; flex-wrap: wrap; align-items: baseline; justify-content: center; gap: 0 0.6rem; }
  h2 { font-size: 1.1rem; }
  section p { font-size: 0.85rem; }
  .actions { justify-content: center; gap: 0.3rem; }
  .actions button { gap: 0.3rem; padding-inline: 0.5rem; font-size: 0.8rem; }
}

/* Only Keep's icon says anything that its word doesn't. */
@container (max-width: 350px) {
  .actions { gap: 0.2rem; }
  .actions button { gap: 0.2rem; padding-inline: 0.3rem; font-size: 0.75rem; }
  .actions button:not([aria-pressed]) :global(svg) { display: none; }
}

.sight { position: absolute; inset: -9px; border: 2px solid white; border-radius: 50%; box-shadow: 0 0 0 1px black, inset 0 0 0 1px black; pointer-events: none; }
