.fields { display: flex; flex-wrap: wrap; gap: 0.4rem; margin-right: auto; }
.fields :global(input) { width: 2.4rem; }
.fields label:nth-child(2) { margin-right: 0.6rem; }

.strip {
  --handle: 1.75rem;
  position: relative;
  height: var(--handle);
  border-radius: 5px;
  background: color-mix(in srgb, var(--price) 12%, var(--paper));
}

/* It overhangs by half a thumb at each end, so that the thumb's middle is exactly on the day. */
.strip input {
  position: absolute;
  z-index: 1;
  left: calc(var(--handle) / -2);
  width: calc(100% + var(--handle));
  max-width: none;
  height: 100%;
  min-height: 0;
  margin: 0;
  padding: 0;
  appearance: none;
  opacity: 0;
  cursor: ew-resize;
}

.strip input::-webkit-slider-thumb { appearance: none; width: var(--handle); height: var(--handle); }
.strip input::-moz-range-thumb { width: var(--handle); height: var(--handle); border: 0; }

.new-price {
  position: absolute;
  inset: 0;
  border-radius: 0 5px 5px 0;
  background: color-mix(in srgb, var(--price) 32%, var(--paper));
}

.handle {
  position: absolute;
  display: grid;
  place-items: center;
  width: var(--handle);
  height: var(--handle);
  translate: -50%;
  border-radius: 50%;
  background: var(--price);
  color: var(--paper);
  box-shadow: 0 0 0 2px var(--paper), 0 2px 6px #0005;
}

input:focus-visible ~ .handle { outline: 2px solid var(--foreground); outline-offset: 2px; }

.date {
  position: absolute;
  left: calc(100% + 0.5rem);
  color: var(--foreground);
  font-size: 0.78rem;
  font-weight: 600;
  white-space: nowrap;
}

.is-late .date { left: auto; right: calc(100% + 0.5rem); }

.gaps { position: relative; height: 0.5rem; margin-top: 0.2rem; }

.gaps > span {
  position: absolute;
  height: 100%;
  border: 1px solid var(--muted-foreground);
  border-top: 0;
  color: var(--muted-foreground);
  font-size: 0.72rem;
  line-height: 1;
  text-align: center;
}

.gaps span span { padding-inline: 0.3rem; background: var(--paper); }

@media (forced-colors: active) {
  .strip { forced-color-adjust: none; }
  .strip, .new-price { box-shadow: inset 0 0 0 1px CanvasText; }
}
