.inline :global(input) { width: 4.6rem; }

.visit {
  display: grid;
  grid-template-columns: minmax(0, 1fr);
  justify-items: center;
  gap: 0;
  margin-inline: 4%;
  padding: 0.2rem 0;
  border: 1px dashed var(--muted-foreground);
  border-radius: 6px;
  color: var(--muted-foreground);
  cursor: pointer;
}

.visit:hover { box-shadow: 0 0 0 2px var(--use); }
.visit[aria-pressed="true"] { border: 1px solid #57524a; background: light-dark(#2b2926, #0c0b0a); color: #fff; }

.when { display: flex; align-items: center; gap: 0.1rem 0.3rem; font-size: 0.75rem; }
.month-name { padding: 0; }
.reading { font: 0.75rem/1.3 var(--font-dials); }

@media (max-width: 46rem) {
  .visit { padding-block: 0.4rem; }
  .when { flex-direction: column; }
  .reading { display: none; }
}
