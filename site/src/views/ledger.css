.behind { color: var(--catch-up); font-weight: 700; }
.ahead { color: var(--refund); font-weight: 700; }
