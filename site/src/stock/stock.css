.named { --thumbnail: 2.2rem; display: inline-flex; align-items: center; gap: 0.7rem; vertical-align: middle; font: 700 1.1rem var(--font-heading) }
