#plan {
  position: relative;
  aspect-ratio: 1;
  container-type: inline-size;
  border-radius: 14px;
  background:
    linear-gradient(#ffffff06 1px, transparent 1px) center / 5% 5%,
    linear-gradient(90deg, #ffffff06 1px, transparent 1px) center / 5% 5%,
    var(--panel);
  box-shadow: inset 0 0 0 1px var(--edge);
  user-select: none;
}

#plan > button {
  position: absolute;
  translate: -50% -50%;
  display: grid;
  place-items: center;
  min-height: 0;
  padding: 0;
  border-radius: 50%;
}

.handle {
  width: max(6.4cqw, 28px);
  aspect-ratio: 1;
  border: 1.5px dashed #ffffff70;
  background: none;
  cursor: grab;
  touch-action: none;
}

.handle.mascot { width: max(9cqw, 34px); }
.handle:hover, .handle.held { border: 1.5px solid #fff; background: #ffffff14; }
.handle.held { cursor: grabbing; }

.mount {
  width: max(7cqw, 34px);
  aspect-ratio: 1;
  border: 1.5px solid #4a5680;
  background: var(--panel);
  color: #aab4d6;
  font-size: max(2.6cqw, 13px);
  transition: scale 0.12s;
}

.mount:disabled { opacity: 0.4; }
.mount:enabled:hover { border-color: var(--yellow); scale: 1.1; }
.mount.pinned { border-color: var(--tone); background: var(--tone); color: var(--night); }
.mount.selected { box-shadow: 0 0 0 2px var(--panel), 0 0 0 5px var(--yellow); }
.mount b { font-size: 1.25em; line-height: 1; }

.mount small {
  position: absolute;
  right: -0.6em;
  bottom: -0.45em;
  min-width: 1.6em;
  border-radius: 1em;
  background: var(--edge);
  color: #fff;
  font-size: 0.75em;
  line-height: 1.5;
  text-align: center;
}

/* An arrow from the pin's rim. Before it's turned it points down, as it would from mount 12. */
.pointer { position: absolute; inset: 0; filter: drop-shadow(0 0 1px #000); pointer-events: none; }

.pointer::before {
  content: "";
  position: absolute;
  inset: 100% 24% -50%;
  background: var(--tone);
  clip-path: polygon(31% 0, 69% 0, 69% 36%, 100% 36%, 50% 100%, 0 36%, 31% 36%);
}

/* The number moves round to the pin's side, where no arrow reaches. */
.pointer ~ small {
  inset: calc(50% + 62% * sin(var(--hour))) auto auto calc(50% + 62% * cos(var(--hour)));
  translate: -50% -50%;
}
