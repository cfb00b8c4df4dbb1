.periods { display: flex; flex-wrap: wrap; gap: 1rem }
.period {
  flex: 1 1 16.5rem; display: flex; flex-direction: column; gap: .35rem; padding: 1.1rem 1.25rem;
  border: 1px solid var(--border); border-radius: var(--radius); background: var(--card);
}
.period.roomy { flex-basis: 32rem }
.period > .row { --gap: .25rem; min-height: 1.75rem }
.period.best { border-color: var(--accepted); box-shadow: 0 0 0 1px var(--accepted) }
h3, p { margin: 0 }
h3 { font-size: 1rem }
.figure { font-size: 1.6rem; font-weight: 650; line-height: 2.4rem }
.figure small { font-size: .95rem; font-weight: 400 }
.figure.pending { font-size: 1.2rem; color: var(--muted-foreground) }
.muted, .prospect { font-size: .9rem }
.missing { display: flex; flex-wrap: wrap; align-items: center; gap: .35rem; margin-block: .25rem }
