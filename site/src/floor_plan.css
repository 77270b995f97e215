#plan {
  position: relative;
  aspect-ratio: 1;
  container-type: inline-size;
  border-radius: 14px;
  background:
    linear-gradient(#ffffff06 1px, transparent 1px) center / 5% 5%,
    linear-gradient(90deg, #ffffff06 1px, transparent 1px) center / 5% 5%,
    var(--panel);
  box-shadow: inset 0 0 0 1px var(--edge);
  user-select: none;
}

#plan > button {
  position: absolute;
  translate: -50% -50%;
  display: grid;
  place-items: center;
  min-height: 0;
  padding: 0;
  border-radius: 50%;
}

.handle {
  width: max(6.4cqw, 28px);
  aspect-ratio: 1;
  border: 1.5px dashed #ffffff70;
  background: none;
  cursor: grab;
  touch-action: none;
}

.handle.mascot { width: max(9cqw, 34px); }
.handle:hover, .handle.held { border: 1.5px solid #fff; background: #ffffff14; }
.handle.held { cursor: grabbing; }
