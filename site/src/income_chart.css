figure { --gutter: clamp(3px, 1vw, 12px); display: grid; gap: .5rem; margin: 0 0 1.25rem }
.bars, .brackets { display: grid; grid-template-columns: repeat(12, minmax(0, 1fr)); gap: 0 var(--gutter) }
.column { display: grid; grid-template-columns: minmax(0, 1fr); gap: .3rem; text-align: center; font-size: .8rem }
.plot { display: flex; flex-direction: column; justify-content: end; height: 7.5rem; margin-top: 1.4rem }
.flat .plot { height: 2.25rem; margin-top: 0 }
.value { font-weight: 600; white-space: nowrap; overflow: hidden; text-overflow: ellipsis; flex: none }
.label { color: var(--muted-foreground) }

/* Each standing has a pattern as well as a color. */
.bar, .swatch { flex: none; border: 1.5px solid var(--standing); print-color-adjust: exact }
.bar { border-radius: 5px 5px 0 0 }
.accepted :is(.bar, .swatch) { background: color-mix(in srgb, var(--standing) 80%, transparent) }
.waiting :is(.bar, .swatch) { background: repeating-linear-gradient(135deg, #e9ab2f99 0 4px, #e9ab2f33 4px 8px) }
.returned :is(.bar, .swatch) { background: color-mix(in srgb, var(--standing) 12%, transparent) }
.gap, .blank .swatch { border: 1.5px dashed var(--input) }
.gap { display: grid; place-items: center; height: 2.25rem; border-radius: 5px; color: var(--muted-foreground) }

.bracket { display: grid; grid-template-columns: minmax(0, 1fr); grid-column-end: -1; font-size: .75rem; color: var(--muted-foreground) }
.bracket::before { content: ""; height: 5px; border: 1px solid; border-top: 0; border-radius: 0 0 4px 4px }
.bracket span { justify-self: end; white-space: nowrap }
.one_month { grid-column-start: 12 }
.three_months { grid-column-start: 10 }
.twelve_months { grid-column-start: 1 }
.chosen { color: var(--accepted); font-weight: 700 }
.chosen::before { border-width: 0 2.5px 2.5px }

figcaption { display: flex; flex-wrap: wrap; gap: .25rem 1rem; font-size: .8rem }
figcaption span { display: flex; align-items: center; gap: .4rem }
.swatch { width: .8rem; height: .8rem; border-radius: 3px }

@media screen and (max-width: 50rem) {
  .value { display: none }
  .label { font-size: .65rem }
}
