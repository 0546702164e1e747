.shelf { grid-area: shelf; display: flex; flex-direction: column; gap: 0.4rem; min-width: 0 }

button {
  display: flex;
  flex: none;
  align-items: center;
  justify-content: start;
  gap: 0.7rem;
  padding: 0.7rem 0.6rem;
  border: 2px solid transparent;
  border-radius: 0.9rem;
  text-align: start;
}

button:hover { background: var(--panel) }
button[aria-pressed="true"] { background: var(--panel); border-color: var(--primary-text); box-shadow: var(--lift) }
button > span { display: grid; line-height: 1.3 }
strong { font-family: var(--font-heading); font-size: 1.1rem; line-height: 1.15; overflow-wrap: anywhere }
.price { font-size: 0.9rem }
small { color: var(--muted-foreground) }

@media (width < 1220px) {
  .shelf { --thumbnail: 2.6rem; gap: 0.1rem }
  button { flex-direction: column; gap: 0.2rem; width: 6.8rem; padding: 0.4rem 0.2rem; text-align: center; white-space: normal }
  strong { font-size: 0.9rem }
  .price { display: none }
}

@media (width < 1000px) {
  .shelf { flex-direction: row; overflow-x: auto; padding: 2px 2px 6px }
}
