.wall {
  position: relative;
  display: grid;
  grid-template-columns: repeat(4, minmax(0, 1fr));
  gap: clamp(4px, 0.6vw, 10px);
}

.monitor {
  display: block;
  padding: 0;
  overflow: hidden;
  border-radius: 8px;
  background: #1b2036;
  box-shadow: 0 0 0 1px var(--edge);
}

.monitor:hover { box-shadow: 0 0 0 2px #8391c4; }
.monitor[aria-pressed="true"] { box-shadow: 0 0 0 3px var(--yellow); }
.monitor[aria-pressed="true"] .letter { background: var(--yellow); color: var(--night); }

.monitor.on-air { box-shadow: 0 0 0 3px var(--tally), 0 0 20px #e0263b88; }
.monitor.on-air .letter { background: var(--tally); color: #fff; }

.strip {
  display: flex;
  justify-content: space-between;
  font-size: clamp(0.66rem, 1vw, 0.9rem);
  line-height: 1.6;
  white-space: nowrap;
}

.letter { min-width: 1.7em; text-align: center; }
.tag { display: flex; align-items: center; gap: 2px; padding-right: 0.45em; color: var(--tone); }

/* With an aim, the label is sized to fit its monitor. On a small one, it takes two lines. */
.with-aim { container-type: inline-size; }
.with-aim .strip { font-size: clamp(0.66rem, 8.3cqw, 0.9rem); min-height: 1.8em; }
.with-aim .letter { min-width: 1.5em; align-content: center; }
.with-aim .tag { flex-wrap: wrap; justify-content: end; align-content: center; gap: 0 2px; }
.aim { margin-left: 0.1em; }

/* The mark stays with the mount, since beside the aim a cross would read as "✗ Right". */
@container (width < 127px) {
  .with-aim .strip { min-height: 2.8em; font-size: min(0.66rem, 12.4cqw); line-height: 1.25; }
  .with-aim .letter { min-width: 1.3em; }
  .with-aim .tag { display: grid; grid-auto-flow: column; gap: 0 1px; padding-right: 0.3em; }
  .with-aim .tag :global(svg) { width: 1em; height: 1em; }
  .with-aim .place { grid-area: 1 / 2; }
  .aim { grid-area: 2 / 2; text-align: right; }
}

/* The wall goes white for a moment at each flash. */
.flare {
  position: absolute;
  inset: 0;
  border-radius: 8px;
  background: #fff;
  box-shadow: 0 0 90px 20px #cfdcff;
  opacity: 0;
  pointer-events: none;
}

@media (prefers-reduced-motion: no-preference) {
  .flare { animation: fade 0.7s ease-out; }
}

@keyframes fade { from { opacity: 0.9; } }
