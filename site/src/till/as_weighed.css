/* On a narrow screen the scale is far below the pieces, so this waits under her thumb. */
@media (width < 1000px) {
  .as-weighed { position: fixed; inset: auto 0.75rem 0.75rem; z-index: 2; height: 3.4rem; font-size: 1.2rem; box-shadow: 0 0 0 3px var(--panel), var(--lift) }
}
