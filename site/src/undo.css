/* The row of buttons has no room to spare, so this sits above it, in the plan's empty corner. */
.undo { position: absolute; bottom: calc(100% + 20px); left: 8px; gap: 4px; padding-inline: 6px; }

/* On a phone it stays in reach with the other buttons, and is as tall as both of their rows. */
@media (max-width: 860px) {
  .undo {
    inset: 8px auto 8px 10px;
    flex-direction: column;
    gap: 2px;
    width: 50px;
    height: auto;
    padding: 0;
    touch-action: manipulation;
  }
}
