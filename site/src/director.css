.director {
  grid-area: director;
  display: flex;
  align-items: center;
  gap: 12px;
  min-height: 54px;
  padding: 4px 14px;
  border-radius: 12px;
  background: #ffd83d14;
  box-shadow: inset 0 0 0 1px #ffd83d38;
}

.director :global(svg) { flex: none; width: 24px; height: 24px; color: var(--yellow); }
p { max-width: none; line-height: 1.3; }
small { display: block; margin-top: 2px; color: var(--yellow); font-size: 0.8rem; }

/* There's room for the tip under two lines, so that the plan doesn't jump as the advice changes. */
.director:has(small) { min-height: 66px; }
