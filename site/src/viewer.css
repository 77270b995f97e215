figure { display: block; margin: 0; overflow: hidden; border-radius: 8px; background: #1b2036; }
figcaption { margin: 0; padding: 1px 8px; color: var(--foreground); font-size: 0.8rem; }

.on-air { box-shadow: 0 0 0 2px var(--tally), 0 0 24px #e0263b55; background: var(--tally); }
.on-air figcaption { font-weight: 600; }
