.awning {
  position: relative;
  display: flex;
  flex-wrap: wrap;
  align-items: center;
  gap: 0.4rem 2rem;
  padding: 0.55rem 1.25rem;
  background: var(--awning);
  color: var(--canvas);
}

/* The scalloped edge is two half circles, repeated. */
.awning::after {
  content: "";
  position: absolute;
  inset: 100% 0 auto;
  height: 14px;
  background:
    radial-gradient(22px 14px at 22px 0, var(--awning) 96%, transparent),
    radial-gradient(22px 14px at 66px 0, var(--canvas) 96%, transparent);
  background-size: 88px 14px;
  filter: drop-shadow(0 2px 1px #2b170530);
}

h1 { --thumbnail: 2rem; display: flex; align-items: center; gap: 0.6rem; margin: 0; font-size: 1.5rem }

.screens { gap: 0.2rem; margin: 0; border: 0; box-shadow: none }
.screens :global([role="tab"]) { min-height: 2.2rem; margin: 0; padding: 0 1rem; border: 0; border-radius: 2rem; box-shadow: none; color: inherit }
.screens :global([aria-selected="true"]) { background: var(--canvas); color: var(--awning); font-weight: 700 }
.awning :global(:focus-visible) { outline-color: #ffd966 }
.alert { margin-bottom: 1rem }
.current { margin: 0; padding: 0 }

.undo { margin-inline-start: auto; color: inherit }
.undo:hover { background: #ffffff22 }
main { max-width: 96rem; margin-inline: auto; padding: 1.75rem 1.25rem 1rem }

@media (width < 720px) {
  .awning, main { padding-inline: 0.75rem }
  .screens { order: 1; width: 100%; justify-content: space-between }
}
