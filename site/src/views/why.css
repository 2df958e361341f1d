#why { padding-top: 0.85rem; border-top: 1px dashed var(--muted-foreground); }
h3 { margin-bottom: 0.6rem; font-size: 1.1rem; }
ol { display: grid; gap: 0.75rem; margin: 0; padding: 0; list-style: none; }

li {
  display: grid;
  grid-template-columns: 7rem 1fr 4.6rem;
  align-items: center;
  gap: 0 0.3rem;
  margin: 0;
  font-size: 0.85rem;
}

b { white-space: nowrap; }
small { grid-column: 1 / -1; color: var(--muted-foreground); font-size: 0.78rem; line-height: 1.35; }
.amount { text-align: right; }
.track { grid-column: 2; position: relative; height: 0.8rem; background: var(--wash); }
.bar { position: absolute; inset-block: 0; min-width: 1px; background: currentColor; }

/* The step for an estimate has a long heading, which gets a line of its own. */
.cause-estimate_error > :first-child { grid-column: 1 / -1; }

.cause-extra_use { color: var(--use); }
.cause-price_change { color: var(--price); }
.cause-estimate_error, .cause-catch_up { color: var(--catch-up); }
.cause-standing_charge { color: var(--muted-foreground); }
.cause-written_off { color: var(--refund); }
.cause-payment_plan { color: var(--plan); }

@media (forced-colors: active) {
  .bar { forced-color-adjust: none; background: CanvasText; }
}
