.ways { display: grid; grid-template-columns: 13rem minmax(0, 1fr) 10.5rem; column-gap: 1.5rem; }
.way { display: grid; grid-column: 1 / -1; grid-template-columns: subgrid; align-items: center; }
h3 { font-size: 1.1rem; }
small { display: block; line-height: 1.35; }

.span { position: relative; display: flex; }
.span > * { flex-basis: 0; min-width: 0; }
.picture { padding: 1.5rem 0 0.6rem; }
.plot { height: 4.5rem; }

.new-price {
  position: absolute;
  inset: 0;
  border-left: 2px solid var(--price);
  background: color-mix(in srgb, var(--price) 14%, transparent);
}

.outcome { text-align: right; }
.outcome b { color: var(--muted-foreground); font: 400 1.7rem/1.2 var(--font-heading); }
.outcome b.is-billed { color: var(--foreground); font-weight: 700; }

.under { grid-column: 2; }
.verdict { margin-top: 0.75rem; font: 700 1.15rem/1.3 var(--font-heading); text-align: center; }

@media (max-width: 56rem) {
  .ways { grid-template-columns: minmax(0, 1fr) auto; gap: 0.6rem 1rem; }
  .picture { grid-area: 2 / 1 / 3 / -1; margin-top: 0.4rem; }
  .under { grid-column: 1 / -1; }
}

@media (forced-colors: active) {
  .new-price { forced-color-adjust: none; }
}
