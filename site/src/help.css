.help { width: min(720px, 100vw - 16px); max-width: none; }
header { display: flex; align-items: center; justify-content: space-between; }
p, li { max-width: none; color: var(--muted-foreground); }
b { color: var(--yellow); }
.examples { display: grid; grid-template-columns: repeat(3, minmax(0, 1fr)); gap: 8px; }
