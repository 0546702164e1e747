.offers { display: grid; gap: 0.35rem }
h3 { font: 600 0.9rem var(--font-sans); color: var(--primary-text) }

.offer {
  display: flex;
  align-items: center;
  justify-content: space-between;
  padding: 0.35rem 0.4rem 0.35rem 0.7rem;
  border: 2px dashed var(--primary-text);
  border-radius: 0.8rem;
}

.offer.chosen { border-style: solid; background: var(--butter) }
.offer p { display: grid; line-height: 1.25 }
.offer button { background: var(--awning); color: var(--canvas) }
.hint { padding: 0.6rem 0.75rem; border-radius: 0.8rem; background: var(--muted); color: var(--muted-foreground); font-size: 0.9rem }
