.segmented { margin-right: auto; }

/* The padding leaves room for the figure on a bar that reaches the top. */
.frame {
  padding-top: 1.2rem;
  border-bottom: 1px solid var(--muted-foreground);
  border-radius: 6px 6px 0 0;
  background: radial-gradient(var(--rule) 1px, transparent 1.3px) 0 100% / 14px 14px;
}

#sketch { cursor: crosshair; touch-action: pan-y pinch-zoom; user-select: none; }
.plot { height: 10rem; border-radius: 4px; }

.hint {
  position: absolute;
  top: -1.15rem;
  left: 0.3rem;
  color: var(--muted-foreground);
  font-size: 0.75rem;
  pointer-events: none;
}

.last-year {
  position: absolute;
  inset: auto 4% 0;
  border-top: 2px dotted var(--foreground);
}

/* A figure has paper behind it, so that last year's line stops short of it on each side. */
#sketch :global(.figure) {
  margin-bottom: 0.15em;
  padding-inline: 0.3em;
  border-radius: 3px;
  background: var(--paper);
  line-height: 1.2;
}

.on-last-year .this-year { opacity: 0.25; }
.on-last-year .last-year { background: color-mix(in srgb, var(--foreground) 22%, transparent); }

@media (max-width: 46rem) {
  .hint { max-width: 6rem; line-height: 1.25; }
  .last-year { inset-inline: 0; }
  #sketch :global(.figure) { padding-inline: 0.1em; }
}

@media (forced-colors: active) {
  .on-last-year .this-year { opacity: 0.5; }
  .on-last-year .last-year { forced-color-adjust: none; border-inline: 1px solid CanvasText; }
}
