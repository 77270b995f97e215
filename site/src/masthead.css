header { display: flex; align-items: center; gap: 0 16px; }
header > * { margin-block: 0; }
h1 { display: flex; align-items: center; gap: 10px; font-size: 1.3rem; white-space: nowrap; }
h1 :global(svg) { width: 26px; height: 26px; color: var(--yellow); }
p { color: var(--muted-foreground); white-space: nowrap; }
nav { display: flex; margin-left: auto; }

.lamp {
  padding: 1px 10px;
  border-radius: 5px;
  background: #2a1822;
  color: #7c4a58;
  font-size: 0.75rem;
  font-weight: 700;
  letter-spacing: 0.12em;
  text-transform: uppercase;
  white-space: nowrap;
  transition: 0.3s;
}

.lamp.lit { background: var(--tally); box-shadow: 0 0 18px #e0263baa; color: #fff; }

@media (max-width: 860px) {
  header { display: grid; grid-template: "title nav" "billing nav" / 1fr auto; gap: 0; }
  h1 { grid-area: title; font-size: 1.05rem; }
  h1 :global(svg), .lamp { display: none; }
  p { grid-area: billing; font-size: 0.8rem; }
  nav { grid-area: nav; }
}
