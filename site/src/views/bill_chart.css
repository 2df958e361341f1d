.bill {
  display: block;
  min-width: 0;
  padding: 1.5rem 0 0.15rem;
  border-radius: 6px;
  cursor: pointer;
}

.bill:hover { background: var(--wash); }

.bill[aria-pressed="true"] {
  background: var(--wash);
  box-shadow: inset 0 0 0 1.5px var(--foreground);
  font-weight: 700;
}

.plot { height: 8.5rem; }

@media (forced-colors: active) {
  .bill { border-color: Canvas; }
  .bill[aria-pressed="true"] { border-color: Highlight; box-shadow: inset 0 0 0 1px Highlight; color: CanvasText; }
}
