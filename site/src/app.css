main {
  max-width: 82rem;
  margin: 0 auto;
  padding: 1.25rem clamp(0.5rem, 2.5vw, 2rem) 4rem;
}

.masthead {
  display: flex;
  flex-wrap: wrap;
  align-items: center;
  gap: 0.5rem 1.75rem;
  margin-bottom: 1rem;
}

h1 { font-size: clamp(2rem, 4vw, 2.6rem); letter-spacing: -0.02em; }
.masthead p { flex: 1 1 20rem; color: var(--muted-foreground); line-height: 1.35; }
.toolbar { display: flex; gap: 0.25rem; }

.stories { display: flex; flex-wrap: wrap; gap: 0.4rem; }
.stories button { border-radius: 2rem; padding-inline: 0.85rem; border: 1px solid var(--rule); background: var(--paper); }
.stories button[aria-pressed="true"] { background: var(--foreground); color: var(--paper); }
.setting { margin: 0.6rem 0 0.9rem; font: italic 1.05rem/1.3 var(--font-heading); }

.desk {
  display: grid;
  grid-template-columns: minmax(0, 1fr) 23.5rem;
  align-items: start;
  gap: 1.5rem;
}

/* This leaves room for a long bill, or the slider below would move under the pointer as it changes. */
.post {
  min-height: calc(52.5rem + var(--limit-room, 0rem) + var(--plan-room, 0rem) + var(--standing-room, 0rem));
  filter: drop-shadow(0 4px 10px #0002);
}

.has-limit { --limit-room: 7.5rem; }
.has-plan { --plan-room: 12rem; }
.has-standing-charge { --standing-room: 5rem; }

.timeline { display: grid; grid-template-columns: minmax(0, 1fr); gap: 1rem; counter-reset: step; }

/* The words above the sketch keep their height, or it would move under the pointer as they change. */
#headline { height: 4.5rem; margin-bottom: -0.5rem; line-height: 1.3; }
#headline .main { font: 700 1.65rem/1.2 var(--font-heading); }

@media (max-width: 76rem) {
  #headline { height: 5.5rem; }
}

@media (max-width: 68rem) {
  .desk { grid-template-columns: minmax(0, 1fr); gap: 0; }
  .post { width: min(100%, 32rem); min-height: 0; margin: 1.5rem auto 0; }
}

@media (max-width: 46rem) {
  .setting { height: 3lh; margin-bottom: 0; }
  #headline { height: 8.5rem; font-size: 0.8rem; }
  #headline .main { font-size: 1.35rem; }
}
