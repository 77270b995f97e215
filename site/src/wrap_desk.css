.stars { color: var(--yellow); font-size: 2rem; line-height: 1; letter-spacing: 0.08em; }
.tally { color: var(--muted-foreground); }
.tally b { color: var(--foreground); }
.row { --gap: 6px; padding-top: 4px; }
