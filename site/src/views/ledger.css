.behind { color: var(--catch-up); font-weight: 700; }
.ahead { color: var(--refund); font-weight: 700; }

#ledger :global(td) { height: 2.2rem; padding-block: 0; }
.is-crowded :global(:is(td, th)) { padding-inline: 0.4rem; }

@media (max-width: 46rem) {
  #ledger :global(:is(td, th, th button)) { padding-inline: 0.1rem; font-size: 0.72rem; white-space: normal; }
  #ledger :global(th button) { margin-inline: 0; }
  #ledger :global(td:last-child) { padding-left: 0.6rem; }

  /* To fit a seventh column, only the heading that the rows are sorted by keeps room for an arrow. */
  #ledger.is-crowded :global(th:not([aria-sort$="ending"]) svg) { display: none; }
  #ledger.is-crowded :global(td:nth-last-child(-n + 2)) { padding-left: 0.3rem; }
}
