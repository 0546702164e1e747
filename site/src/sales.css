.copy { max-width: min(24rem, 94vw) }

@media screen {
  .copy { background: var(--counter) }
}

@media print {
  footer { display: none }
}
