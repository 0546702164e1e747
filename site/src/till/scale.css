.scale { grid-area: scale; display: grid; grid-template-columns: 1fr auto; align-items: center; gap: 0.55rem 1rem; max-width: none }
header { grid-column: 1 / -1; display: flex; flex-wrap: wrap; align-items: center; justify-content: space-between; gap: 0.3rem }
header :global(.presets button) { padding-inline: 0.8rem }

/* The sum is set like a shop scale's display. */
.sum {
  grid-column: 1 / -1;
  display: grid;
  grid-template-columns: 1.2fr auto 0.8fr auto 1fr 1.3fr;
  align-items: end;
  gap: 0.3rem 0.7rem;
  padding: 0.55rem 0.9rem 0.7rem;
  border-radius: 0.75rem;
  background: #14291f;
  color: #d7f5c8;
  font: 700 1.6rem/2.75rem ui-monospace, "Liberation Mono", monospace;
}

.sum label, .sum p { display: grid; gap: 0.15rem; font: inherit; color: inherit; white-space: nowrap }
.sum small { font: 0.8rem var(--font-sans); color: #a9c9ad }
.sum :global(input) { width: 100%; height: 2.75rem; padding-block: 0; border-color: #6b9478; background: #0b1a13; color: inherit; font: inherit }
.sum :global(input:focus-visible) { outline: 2px solid #ffd966 }
.sum :global(input:invalid) { border-color: #ff8f80; outline-color: #ff8f80 }
.sum :global(input::placeholder) { color: #6b9478; text-align: end }
.sum .charge { color: #ffd966; text-align: end }

/* Figures in pounds are longer. */
.pounds { grid-template-columns: 1.2fr auto 1fr auto 1.2fr 1fr; column-gap: 0.5rem; font-size: 1.35rem }
.pounds :global(input) { padding-inline: 0.4rem }

.notes { display: grid; gap: 0.15rem; font-size: 0.92rem }
.actions { display: flex; gap: 0.4rem }
.actions :global(button) { min-height: 2.6rem }

/* The placeholder shows just while the field is empty. */
.scale:has(:global(#reading:not(:placeholder-shown))) :global(.as-weighed) { display: none }

@media (width < 660px) {
  .scale { grid-template-columns: minmax(0, 1fr) }
  .sum { grid-template-columns: 1fr auto 1fr }
  .sum > span:last-of-type { display: none }
  .charge { grid-column: 2 / -1 }
  .actions :global(button) { flex: 1 }
}
