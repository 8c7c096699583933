footer {
  display: flex;
  align-items: center;
  justify-content: space-between;
  gap: 0.6rem 1.75rem;
  padding: 0.6rem 1.5rem;
  border-top: 1px solid #2a2b33;
  background: #101116;
  font-variant-numeric: tabular-nums;
}

small, dt, .shares { color: var(--muted-foreground); }
.shares, .balance { margin: 0; padding: 0; font-size: 0.8rem; line-height: 1.5; white-space: nowrap; }

.cooling { display: grid; flex: 0 1 17rem; gap: 0.15rem; min-width: 0; }
.cooling input { width: 100%; margin: 0; }
.cooling small { overflow: hidden; white-space: nowrap; text-overflow: ellipsis; }

.actions { display: grid; grid-template-columns: auto auto auto; align-items: center; gap: 0.4rem 0.5rem; white-space: nowrap; }
.actions label { grid-column: span 2; font-size: 0.85rem; }
.actions :global(.add) { align-self: stretch; height: auto; }

.shares li { display: grid; grid-template-columns: 3.2rem minmax(1.5rem, 4.5rem) 4.8rem; align-items: center; gap: 0.4rem; margin: 0; }
.shares .short { color: #ff9166; }
.bar { height: 5px; border-radius: 3px; background: #272830; overflow: hidden; }
.bar span { display: block; height: 100%; background: currentColor; }

.balance { display: grid; grid-template-columns: auto 4rem; gap: 0 0.4rem; }
.balance dt, .balance dd { margin: 0; font: inherit; }
.balance dd { text-align: right; }

@media (max-width: 1050px) {
  footer { column-gap: 0.9rem; padding-inline: 0.75rem; }
  .actions { grid-template-columns: auto auto min-content; column-gap: 0.3rem; }
  .actions :global(button) { padding-inline: 0.5rem; }
  .actions :global(.add) { min-height: 0; padding-block: 0; line-height: 1.1; white-space: normal; }
}

@media (max-width: 740px), (max-width: 900px) and (max-height: 450px) {
  footer { display: grid; grid-template-columns: minmax(0, 1fr) auto; }
  .cooling, .actions { grid-column: 1 / -1; }
  .cooling { grid-template-columns: auto minmax(0, 1fr); align-items: baseline; }
  .cooling input { grid-area: 2 / 1 / auto / -1; }
  .cooling small { text-align: right; }
}

/* A phone that's held sideways has no height to spare. */
@media (orientation: landscape) and (max-width: 740px),
    (orientation: landscape) and (max-width: 900px) and (max-height: 450px) {
  footer { grid-template-columns: auto auto auto; gap: 0.2rem 0.6rem; padding-block: 0.3rem 0.4rem; }
  .cooling { grid-template-columns: auto minmax(0, 1fr) 17.5rem; align-items: center; column-gap: 0.6rem; }
  .cooling input { grid-area: auto; }
  .cooling small { margin: 0; }
  .actions { grid-column: auto; row-gap: 0.1rem; }
  .actions button { height: 2.2rem; min-height: 0; }
  .actions .ghost { height: 1.8rem; }
}

@media (orientation: landscape) and (max-width: 660px) {
  .actions :global(button) { padding-inline: 0.35rem; font-size: 0.85rem; }
  .actions :global(svg) { display: none; }
  .actions .primary { min-width: 3.2rem; }
}

@media (max-width: 350px) {
  .cooling small { font-size: 0.78rem; }
}
