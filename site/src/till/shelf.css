.shelf { grid-area: shelf; display: flex; flex-direction: column; gap: 0.4rem; min-width: 0 }

button {
  display: flex;
  flex: none;
  align-items: center;
  justify-content: start;
  gap: 0.7rem;
  padding: 0.7rem 0.6rem;
  border: 2px solid transparent;
  border-radius: 0.9rem;
  text-align: start;
}

button:hover { background: var(--panel) }
button[aria-pressed="true"] { background: var(--panel); border-color: var(--primary-text); box-shadow: var(--lift) }
button > span { display: grid; line-height: 1.3 }
strong { font-family: var(--font-heading); font-size: 1.1rem; line-height: 1.15; overflow-wrap: anywhere }
.price { font-size: 0.9rem }
small { color: var(--muted-foreground) }

@media (width < 1180px) {
  .shelf { --thumbnail: 2.75rem; flex-direction: row; overflow-x: auto; padding: 2px 2px 6px }
  button { width: max-content; max-width: 14rem; padding: 0.4rem 0.6rem }
}
