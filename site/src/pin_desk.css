.note {
  display: grid;
  align-content: center;
  gap: 6px;
  align-self: stretch;
  margin: 0;
  padding: 0 14px;
  border: 1px dashed var(--edge);
  border-radius: 8px;
  color: var(--muted-foreground);
  list-style: none;
}

p.note { text-align: center; }
.note li { margin: 0; }
.note b { color: var(--foreground); }

.controls { display: grid; gap: 10px; }
h2 { font-size: 1.1rem; }
.standing { display: flex; align-items: center; gap: 4px; color: var(--tone); font-size: 0.85rem; }
.segmented, .pair { display: flex; width: 100%; }
.pair { gap: 8px; }
.segmented button, .pair button { flex: 1; padding-inline: 6px; }

@media (max-width: 860px) {
  .note { gap: 2px; padding: 0 8px; font-size: 0.75rem; }
  .controls { grid-column: 1 / -1; grid-template-columns: 1.15fr 1fr; gap: 6px 8px; }
  hgroup { grid-column: 1 / -1; display: flex; align-items: baseline; justify-content: space-between; }
}
