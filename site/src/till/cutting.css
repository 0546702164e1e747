figure { display: grid; justify-items: center; align-content: center; margin: 0 }

/* The board shrinks on a low screen, to keep the scale in sight. */
.picture { width: min(100%, max(17rem, 100dvh - 27.5rem)) }

figcaption { display: grid; align-content: start; min-height: 4.8rem; margin: 0; line-height: 1.35; text-align: center; font-size: 0.95rem; color: var(--muted-foreground) }
strong { font: 700 1.8rem/1.2 var(--font-heading); font-variant-numeric: lining-nums; color: var(--foreground) }
