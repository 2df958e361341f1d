.behind { color: var(--catch-up); font-weight: 700; }
.ahead { color: var(--refund); font-weight: 700; }

#ledger :global(td) { height: 2.2rem; padding-block: 0; }

@media (max-width: 46rem) {
  #ledger :global(:is(td, th, th button)) { padding-inline: 0.1rem; font-size: 0.72rem; white-space: normal; }
  #ledger :global(th button) { margin-inline: 0; }
  #ledger :global(td:last-child) { padding-left: 0.6rem; }
}
