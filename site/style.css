@import "stet/look";

@palette { color: #ffd83d; gray: cool }

:root {
  --night: #0b0d16;
  --panel: #131727;
  --edge: #2a314b;
  --yellow: #ffd83d;
  --good: #3ddc97;
  --close: #ffa94d;
  --bad: #ff6b6b;
}

body { background: radial-gradient(120% 70% at 50% 0, #181d33, var(--night)) fixed var(--night); }

canvas { display: block; width: 100%; }
canvas.screen { border-radius: 8px; background: #000; }

/* The control room is as wide as it can be while all of it fits the window's height. */
.app {
  display: grid;
  gap: 10px;
  max-width: max(960px, (100dvh - 190px) * 2.3);
  margin-inline: auto;
  padding: 10px 16px 16px;
  background: none;
}

h1 { font-size: 1.3rem; white-space: nowrap; }

main { display: grid; grid-template-columns: minmax(0, 56fr) minmax(0, 44fr); gap: 16px; }
.gallery, .floor { display: flex; flex-direction: column; gap: 12px; }

@media (max-width: 860px) {
  .app { max-width: 620px; padding-inline: 10px; }
  main { grid-template-columns: minmax(0, 1fr); gap: 10px; }
}
