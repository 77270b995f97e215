.toolbar { position: relative; display: flex; flex-wrap: wrap; align-items: center; gap: 8px; }
.toolbar small { color: inherit; font-weight: 400; opacity: 0.8; }
.segmented button { padding-inline: 9px; }

.show-button { min-width: 5.5rem; }
.show-button.live { background: var(--tally); color: #fff; font-weight: 600; }
ol + .show-button { flex: 1; min-width: 7rem; }

ol { display: flex; flex: 3; gap: 4px; margin: 0; padding: 0; list-style: none; }

li {
  flex: 1;
  min-width: 24px;
  margin: 0;
  border-radius: 6px;
  background: #1b2036;
  color: var(--muted-foreground);
  line-height: 32px;
  text-align: center;
}

li[aria-current="true"] { box-shadow: inset 0 0 0 2px var(--yellow); color: var(--yellow); }
li.done { background: var(--tone); color: var(--night); font-weight: 700; }
li.missed { text-decoration: line-through; }

/* On a phone the buttons stay in reach, so the wall can be watched during a flash or a cut. */
@media (max-width: 860px) {
  .toolbar {
    position: sticky;
    bottom: 0;
    gap: 6px;
    margin: -4px -10px -16px;
    padding: 8px 10px;
    background: #0b0d16f0;
  }

  .with-undo { min-height: 60px; padding-left: 68px; }
  .show-button { flex: 1; }
}
