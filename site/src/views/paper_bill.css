/* The mask gives the bill a torn edge. */
#paper {
  display: grid;
  grid-template-columns: minmax(0, 1fr);
  gap: 1.1rem;
  padding: 1.1rem 1.35rem 1.9rem;
  border-top: 6px solid var(--use);
  border-radius: 4px 4px 0 0;
  background: var(--paper);
  mask: conic-gradient(from -45deg at bottom, #000 90deg, #0000 0) 50% / 16px 100%;
}

header, .readings, dl > div { display: flex; align-items: center; justify-content: space-between; gap: 0.5rem; }
h2 { font-size: 1.25rem; }

.stamp {
  padding: 0.1rem 0.4rem;
  rotate: -5deg;
  border: 2px solid;
  border-radius: 4px;
  color: var(--use);
  font-size: 0.7rem;
  font-weight: 700;
  letter-spacing: 0.08em;
  text-transform: uppercase;
  white-space: nowrap;
}

.stamp.is-catch-up { color: var(--catch-up); }

.readings { align-items: last baseline; }
.meter { display: grid; gap: 0.15rem; font-size: 0.75rem; }
.dials { display: flex; gap: 2px; padding: 3px; border-radius: 5px; background: #5b564d; }

.dials span {
  width: 1.1em;
  border-radius: 2px;
  background: linear-gradient(#000, #35332f 35%, #35332f 65%, #000);
  color: #fff;
  font: 700 clamp(1rem, 5vw, 1.3rem) / 1.5 var(--font-dials);
  text-align: center;
}

.basis { line-height: 1.4; }

dl { display: grid; grid-template-columns: 1fr; gap: 0.25rem; margin: 0; }
dt, dd { margin: 0; color: inherit; font: inherit; }
.subtotal { padding-top: 0.25rem; border-top: 1px solid var(--rule); font-weight: 600; }
.total { margin-top: 0.3rem; padding-top: 0.4rem; border-top: 2px solid; font-weight: 700; }
.total dd { font: 700 2rem/1.1 var(--font-heading); }
.owed { margin-top: -0.7rem; text-align: right; }
