.verdict { color: var(--tone); font-size: 1.15rem; font-weight: 600; }
