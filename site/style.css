@import "stet/look";

@palette { color: #ffd83d; gray: cool }

:root {
  --night: #0b0d16;
  --panel: #131727;
  --edge: #2a314b;
  --yellow: #ffd83d;
  --tally: #e0263b;
}

/* The control room is always dark, and bluer than the look would make it. */
.app.dark {
  --primary: var(--yellow);
  --primary-foreground: var(--night);
  --foreground: #f1f3fb;
  --background: var(--night);
  --card: var(--panel);
  --popover: #1b2036;
  --secondary: #262d4a;
  --muted: #262d4a;
  --accent: #323b60;
  --border: var(--edge);
  --muted-foreground: #a6b0d0;
}

.tone-blank { --tone: #9aa5c8; }
.tone-neutral { --tone: #dbe2f7; }
.tone-good { --tone: #3ddc97; }
.tone-close, .tone-askew { --tone: #ffa94d; }
.tone-bad { --tone: #ff7b7b; }

html { background: radial-gradient(120% 70% at 50% 0, #181d33, var(--night)) fixed var(--night); }
body { background: none; }

canvas { display: block; width: 100%; }

.segmented { background: #1b2036; }
.segmented > [aria-pressed="true"] { background: #dbe2f7; color: var(--night); }

/* Notices keep clear of the buttons under the plan. */
.toasts { --toasts-inset: 0.5rem 1rem auto auto; }

/* The control room is as wide as it can be while all of it fits the window's height. */
.app {
  display: grid;
  gap: 10px;
  max-width: max(960px, (100dvh - 165px) * 2.05);
  margin-inline: auto;
  padding: 10px 16px 16px;
  background: none;
}

main {
  display: grid;
  grid-template: "gallery director" auto "gallery floor" 1fr / minmax(0, 53fr) minmax(0, 47fr);
  gap: 10px 16px;
}

.gallery { grid-area: gallery; }
.floor { grid-area: floor; }
.gallery, .floor { display: flex; flex-direction: column; gap: 12px; }

.desk {
  flex: 1;
  display: grid;
  grid-template-columns: minmax(0, 1fr) minmax(0, 1fr) minmax(190px, 0.7fr);
  align-items: center;
  gap: 10px;
  padding: 10px;
  border-radius: 14px;
  background: var(--panel);
  box-shadow: inset 0 0 0 1px var(--edge);
}

/* Every desk has one screen, except the one that has a sketch beside the monitor. */
.desk.one-screen { grid-template-columns: minmax(0, 0.8fr) minmax(0, 1fr); gap: 20px; }
.story { display: grid; gap: 6px; }
.story > * { margin: 0; }
.story h2 { font-size: 1.7rem; line-height: 1.15; }

.eyebrow {
  color: var(--yellow);
  font-size: 0.78rem;
  font-weight: 600;
  letter-spacing: 0.08em;
  text-transform: uppercase;
}

@media (max-width: 860px) {
  .desk, .desk.one-screen {
    grid-template-columns: repeat(2, minmax(0, 1fr));
    gap: 8px;
    padding: 8px;
  }

  .story { gap: 2px; font-size: 0.8rem; }
  .story h2 { font-size: 1.15rem; }
  .app { max-width: 620px; padding-inline: 10px; }
  main { display: flex; flex-direction: column; }
  .floor { display: contents; }
}
