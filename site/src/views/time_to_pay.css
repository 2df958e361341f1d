.step > header { margin-bottom: 0; }
.settings { display: flex; flex-wrap: wrap; gap: 0.35rem 1rem; }
select { width: auto; height: 1.75rem; min-height: 0; padding-block: 0; }
