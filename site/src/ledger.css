/* On an upright phone, all eight columns have to fit across. */
@media (max-width: 640px) {
  .ledger { margin-inline: -0.9rem }

  .ledger :global(:is(th, td)) {
    min-width: 2.7em;
    padding-inline: 0.2rem;
    font-size: min(0.875rem, 3.4vw);
    white-space: normal;
  }

  .ledger :global(th) { font-size: min(0.8rem, 3vw) }
}
