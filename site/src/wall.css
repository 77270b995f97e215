.wall {
  position: relative;
  display: grid;
  grid-template-columns: repeat(4, minmax(0, 1fr));
  gap: clamp(4px, 0.6vw, 10px);
}

.monitor { position: relative; border-radius: 8px; box-shadow: 0 0 0 1px var(--edge); }

.letter {
  position: absolute;
  inset: 0 auto auto 0;
  padding: 1px 7px 2px;
  border-radius: 8px 0;
  background: #0b0d16d9;
  font-size: 0.85rem;
}

/* The wall goes white for a moment at each flash. */
.flare {
  position: absolute;
  inset: 0;
  border-radius: 8px;
  background: #fff;
  box-shadow: 0 0 90px 20px #cfdcff;
  opacity: 0;
  pointer-events: none;
}

@media (prefers-reduced-motion: no-preference) {
  .flare { animation: fade 0.7s ease-out; }
}

@keyframes fade { from { opacity: 0.9; } }
