.copy { max-width: min(24rem, 94vw) }

@media screen {
  .copy { background: var(--counter) }
  .end { background: var(--panel) }
}

@media print {
  footer { display: none }
}
