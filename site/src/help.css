.help { width: min(720px, 100vw - 16px); max-width: none; }
header { display: flex; align-items: center; justify-content: space-between; }
p, li { max-width: none; color: var(--muted-foreground); }
b { color: var(--yellow); }
.examples { display: grid; grid-template-columns: repeat(3, minmax(0, 1fr)); gap: 8px; }

.bars { display: grid; grid-template-columns: repeat(4, minmax(0, 1fr)); gap: 8px; }
figure { display: block; margin: 0; overflow: hidden; border-radius: 8px; background: #1b2036; }
figure canvas { background: var(--panel); }
figcaption { margin: 0; padding: 1px 8px; color: var(--foreground); font-size: 0.8rem; }

@media (max-width: 600px) {
  .bars { grid-template-columns: repeat(2, minmax(0, 1fr)); }
}
