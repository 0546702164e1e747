.figures, .size { display: grid; grid-template-columns: repeat(3, minmax(0, 1fr)); align-items: end; gap: 0.75rem }
.size { grid-template-columns: minmax(0, 1fr) minmax(0, 1.5fr) auto; align-items: start }

.presets.looks { --thumbnail: 2.3rem; display: grid; grid-template-columns: repeat(4, 1fr) }
.presets.looks button { flex-direction: column; gap: 0.2rem; height: auto; padding-block: 0.45rem; font-size: 0.72rem }
