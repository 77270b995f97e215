fieldset { display: grid; gap: 8px; margin: 0; padding: 0; border: 0; }

.level {
  display: flex;
  align-items: center;
  gap: 12px;
  width: 100%;
  padding: 10px 12px;
  border-radius: 10px;
  box-shadow: inset 0 0 0 1px #3a4368;
  cursor: pointer;
}

.level:has(:checked) { background: #ffd83d12; box-shadow: inset 0 0 0 2px var(--yellow); }
.level > span { flex: 1; display: grid; grid-template-columns: 1fr auto; align-items: baseline; }
.level span span { grid-column: 1 / -1; color: var(--muted-foreground); font-weight: 400; }
