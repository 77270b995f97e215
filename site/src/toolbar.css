.toolbar { display: flex; flex-wrap: wrap; align-items: center; gap: 8px; }
.toolbar small { color: inherit; font-weight: 400; opacity: 0.8; }
.segmented button { padding-inline: 9px; }
