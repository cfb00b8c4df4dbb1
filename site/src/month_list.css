.months { display: block; margin: 0; padding: 0; border: 1px solid var(--border); border-radius: var(--radius); background: var(--card) }
.months > li {
  display: grid; grid-template-columns: 9rem 7rem 9.5rem 1fr auto; align-items: center; gap: 0 1.25rem;
  min-height: 3.5rem; margin: 0; padding: .6rem 1.25rem;
}
.months > li + li { border-top: 1px solid var(--border) }
.income { text-align: end; font-weight: 600 }
.blank .income { color: var(--muted-foreground); font-weight: 400 }
.standing {
  justify-self: start; padding: .15rem .6rem; border-radius: 1rem; font-size: .8rem; font-weight: 600; white-space: nowrap;
  color: var(--standing); background: color-mix(in srgb, var(--standing) 11%, transparent);
}
.remarks { min-width: 0; font-size: .9rem; overflow-wrap: anywhere }
.remarks p { margin: .15rem 0; white-space: pre-line }
.reason { color: var(--standing); font-weight: 500 }
.buttons { display: flex; justify-content: end; gap: .5rem }

@media screen and (max-width: 60rem) {
  .months > li { grid-template-columns: 1fr auto; gap: 0 .5rem; padding: .75rem 1rem }
  .standing { grid-area: 2 / 1; margin-top: .4rem }
  .buttons { grid-area: 2 / 2; margin-top: .4rem }
  .remarks { grid-area: 3 / 1 / auto / -1 }
  .name { white-space: nowrap }
  .blank .income { display: none }
  .blank .standing { grid-area: 1 / 2; margin: 0 }
  .blank .buttons { grid-column: 1 / -1; margin-top: .6rem }
}

@media print { .buttons { display: none } }
