.periods { display: grid; gap: 1rem; grid-template-columns: repeat(auto-fit, minmax(15rem, 1fr)) }
.period {
  display: flex; flex-direction: column; gap: .35rem; padding: 1.1rem 1.25rem;
  border: 1px solid var(--border); border-radius: var(--radius); background: var(--card);
}
.period.best { border-color: var(--accepted); box-shadow: 0 0 0 1px var(--accepted) }
h3, p { margin: 0 }
h3 { font-size: 1rem }
.figure { font-size: 1.6rem; font-weight: 650; line-height: 2.4rem }
.figure small { font-size: .95rem; font-weight: 400 }
.figure.pending { font-size: 1.2rem; color: var(--muted-foreground) }
.muted, .prospect { font-size: .9rem }
.missing { display: flex; flex-wrap: wrap; align-items: center; gap: .35rem; margin-block: .25rem }
