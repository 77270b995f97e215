.desk {
  flex: 1;
  display: grid;
  grid-template-columns: minmax(0, 1fr) minmax(0, 1fr) minmax(190px, 0.7fr);
  align-items: center;
  gap: 10px;
  padding: 10px;
  border-radius: 14px;
  background: var(--panel);
  box-shadow: inset 0 0 0 1px var(--edge);
}

figure { display: block; margin: 0; overflow: hidden; border-radius: 8px; background: #1b2036; }
figcaption { margin: 0; padding: 1px 8px; color: var(--foreground); font-size: 0.8rem; }

.note {
  display: grid;
  align-content: center;
  gap: 6px;
  align-self: stretch;
  margin: 0;
  padding: 0 14px;
  border: 1px dashed var(--edge);
  border-radius: 8px;
  color: var(--muted-foreground);
  list-style: none;
}

p.note { text-align: center; }
.note li { margin: 0; }
.note b { color: var(--foreground); }

.controls { display: grid; gap: 10px; }
h2 { font-size: 1.1rem; }
.standing { display: flex; align-items: center; gap: 4px; color: var(--tone); font-size: 0.85rem; }
.segmented, .pair { display: flex; width: 100%; }
.pair { gap: 8px; }
.segmented button, .pair button { flex: 1; padding-inline: 6px; }

@media (max-width: 860px) {
  .desk { grid-template-columns: repeat(2, minmax(0, 1fr)); gap: 8px; padding: 8px; }
  .note { gap: 2px; padding: 0 8px; font-size: 0.75rem; }
  .controls { grid-column: 1 / -1; grid-template-columns: 1.15fr 1fr; gap: 6px 8px; }
  hgroup { grid-column: 1 / -1; display: flex; align-items: baseline; justify-content: space-between; }
}
