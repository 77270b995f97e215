.note {
  display: grid;
  align-content: center;
  align-self: stretch;
  margin: 0;
  padding: 0 14px;
  border: 1px dashed var(--edge);
  border-radius: 8px;
  color: var(--muted-foreground);
  text-align: center;
}

.controls { display: grid; gap: 10px; }
h2 { font-size: 1.1rem; }
.standing { display: flex; align-items: center; gap: 4px; color: var(--tone); font-size: 0.85rem; }
.tip { margin: 0; color: var(--muted-foreground); font-size: 0.8rem; }
.segmented, .pair { display: flex; width: 100%; }
.pair { gap: 8px; }
.segmented button, .pair button { flex: 1; padding-inline: 6px; }
.with-aim .controls { gap: 8px; }
.with-aim .standing { font-size: 0.8rem; line-height: 1.2; }
.standing :global(svg) { flex: none; }

/* The sketch's caption takes two lines, and the two pictures have to stay level to be compared. */
.with-aim :global(figcaption) { min-height: calc(2lh + 2px); }

@media (max-width: 860px) {
  .note { min-height: 9rem; padding: 0 8px; font-size: 0.8rem; }
  .controls { gap: 6px 8px; }
  .segmented button { padding-inline: 2px; font-size: 0.8rem; }

  /* With a sketch beside the monitor, the controls go underneath. */
  .desk:not(.one-screen) .controls { grid-column: 1 / -1; grid-template-columns: 1.15fr 1fr; }
  .desk:not(.one-screen) hgroup { grid-column: 1 / -1; display: flex; justify-content: space-between; }

  /* The aim goes beside the lens, and both are tall enough for a finger. */
  .desk.with-aim .controls { grid-template-columns: 1fr 1fr; }
  .with-aim .pair { grid-column: 1 / -1; }
  .with-aim .segmented button { min-height: 40px; }
  .with-aim h2 { font-size: 0.95rem; white-space: nowrap; }
}
