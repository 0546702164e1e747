.till {
  display: grid;
  grid-template: "shelf counter receipt" auto "shelf scale receipt" 1fr / 14rem minmax(0, 1fr) 18.5rem;
  align-items: start;
  gap: 0.8rem 1rem;
}

.counter { grid-area: counter; display: grid; grid-template-columns: 19rem minmax(0, 1fr); gap: 1.25rem }
.asking { display: grid; align-content: start; gap: 0.8rem }
.cutting { display: grid; grid-template-rows: auto 1fr }
.cutting header { display: flex; align-items: center; gap: 0.3rem }
.cutting h2 { flex: 1; overflow-wrap: anywhere }

.glance {
  position: sticky;
  top: 0;
  z-index: 2;
  display: none;
  flex-wrap: wrap;
  align-items: baseline;
  justify-content: space-between;
  gap: 0 1rem;
  margin-bottom: 0.7rem;
  padding: 0.5rem 0.9rem;
  border-radius: 0.75rem;
  background: var(--awning);
  color: var(--canvas);
  box-shadow: var(--lift);
}

.glance strong { font: 700 1.3rem var(--font-heading); font-variant-numeric: lining-nums }

@media (width < 1220px) {
  .till { grid-template-columns: 6.8rem minmax(0, 1fr) 16.5rem; gap: 0.7rem }
  .counter { grid-template-columns: 18rem minmax(0, 1fr); gap: 0.8rem }
  .cutting h2 { font-size: 1.1rem }
}

@media (width < 1000px) {
  .till { grid-template: "shelf" "counter" "scale" "receipt" / minmax(0, 1fr) }
  .glance { display: flex }
}

@media (width < 660px) {
  .counter { grid-template-columns: minmax(0, 1fr) }
}
