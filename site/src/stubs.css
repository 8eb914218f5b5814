.stubs { display: flex; flex-wrap: wrap; align-items: center; gap: .4em; margin: 0; padding: 0; list-style: none; font-size: var(--stub-size, 1.05rem) }
.stubs > .muted { font-size: max(.85rem, .55em) }

.stub {
  display: inline-grid;
  flex: none;
  place-items: center;
  min-width: 3em;
  height: 1.9em;
  padding-inline: var(--stub-padding, .5em);
  border-radius: .25em;
  background: var(--ticket);
  color: var(--ticket-ink);
  font-weight: 750;
  font-variant-numeric: tabular-nums;
  /* This cuts a notch in each side. */
  mask: radial-gradient(circle at .22em 50%, transparent .2em, black .22em) -.22em 0;
}

.stub.out { border: .08em dashed var(--muted-foreground); background: none; color: var(--muted-foreground); mask: none }
