@import "stet/look";

@palette { color: #1f5582; gray: warm }

:root {
  --font-size: 16px;
  --radius: 10px;
  --ember: light-dark(#c2540a, #fba55c);
  --glow: light-dark(#ffe8cf, #3d2814);
  --faint-glow: light-dark(#fff7ec, #28211b);
  --waiting: light-dark(#8a5a00, #f0c05a);
  --returned: light-dark(#b3261e, #ff9c94);
  --accepted: light-dark(#1b6e46, #6fd3a0);
}

.brand svg { color: white; background: #d4600f }
.account { display: flex; align-items: center; gap: .5rem; color: inherit; text-decoration: none }
.field { display: grid; gap: .25rem; align-content: start }
.text-notices { margin-top: -.75rem }
.apply { width: 100%; max-width: 34rem; margin: 2rem auto }
.ember { color: var(--ember) }
bdi { display: inline-block } /* A box of its own, which no mark in a name can reach out of. */
.under { display: block }
.back { display: inline-flex; align-items: center; gap: .35rem; width: fit-content; text-decoration: none }
.renewal { display: flex; flex-wrap: wrap; align-items: center; gap: .5rem 1rem }
.renewal p { flex: 1 1 18rem; margin: 0 }
.attachment { display: inline-flex; align-items: center; gap: .25rem; margin-inline-end: .75rem; overflow-wrap: anywhere }
bdi > .attachment { margin: 0; vertical-align: top }
.attachments { display: grid; gap: .5rem; padding: .85rem; border: 1px dashed var(--input); border-radius: var(--radius) }
.evidence { margin-block: .35rem; padding-inline-start: .75rem; border-inline-start: 2px solid var(--border); font-size: .9rem }
.evidence p { margin: .15rem 0; white-space: pre-line }
.stats, .to-review { margin-bottom: 2rem }
.fund dd { font-size: clamp(1.2rem, 2.3vw, 2rem) } /* Room for $99,999,999.99. */
hgroup, .history, .alert { min-width: 0; overflow-wrap: anywhere }
.form-dialog .alert, .attachments ul { margin: 0 }
.form-dialog { width: 32rem }
.grant-answer { width: 40rem; overflow-wrap: anywhere }
.grant-answer h2 { outline: none }

/* Room for the staff's five links, and for the list's ten columns. */
@media (min-width: 48rem) and (max-width: 72rem) {
  .shell > header nav svg, .account .wide-only { display: none }
}
@media (min-width: 48rem) and (max-width: 58rem) {
  .shell > header .brand { flex: none; width: 1.75rem; overflow: hidden; white-space: nowrap }
}
@media (min-width: 48rem) {
  .with-awards :is(th, td):not(:first-child) { padding-inline: .5rem }
}

/* Whatever shows a month takes its color from that month's standing. */
.blank { --standing: var(--muted-foreground) }
.waiting { --standing: var(--waiting) }
.returned { --standing: var(--returned) }
.accepted { --standing: var(--accepted) }

.bands-form { max-width: none }
.band-fields { display: grid; gap: 1rem; grid-template-columns: repeat(auto-fill, minmax(max(8.5rem, 22%), 1fr)) }
.terms { display: flex; flex-wrap: wrap; gap: .5rem 2.5rem; margin: 0 }
.terms dt { font-size: .85rem; font-weight: 400; color: var(--muted-foreground) }
.terms dd { margin: 0 }
.band-records article, .season-records article { margin-block: 1.5rem 2rem }
.changed del { display: block; color: var(--returned) }
.changed ins { background: var(--glow); box-shadow: 0 0 0 2px var(--glow); font-weight: 700; text-decoration: none }

.steps { display: grid; gap: 1.5rem; grid-template-columns: repeat(auto-fit, minmax(16rem, 1fr)); padding: 0; counter-reset: step }
.steps li { display: block; position: relative; margin: 0; padding-inline-start: 2.75rem; color: var(--muted-foreground) }
.steps strong { display: block; color: var(--foreground) }
.steps li::before {
  counter-increment: step; content: counter(step);
  position: absolute; inset-inline-start: 0; display: grid; place-items: center; width: 2rem; height: 2rem;
  border-radius: 50%; background: var(--primary); color: var(--primary-foreground); font-weight: 600;
}

.welcome {
  display: grid; align-content: center; gap: 2rem 4rem; min-height: 100dvh; padding: 2rem max(1.25rem, 50% - 31rem);
  background: linear-gradient(150deg, var(--glow), var(--background) 70%);
}
.welcome h1 { margin-block: .75rem; font-size: clamp(1.9rem, 4vw, 2.75rem); line-height: 1.1 }
.welcome .steps { grid-template-columns: 1fr; gap: 1rem }
.wordmark { display: flex; align-items: center; gap: .4rem; font-size: 1.2rem; font-weight: 700 }

@media (min-width: 55rem) {
  .welcome { grid-template-columns: 1fr 24rem }
  .welcome .sign-in { grid-area: 1 / 2 / span 2; align-self: center }
}

.sign-in { width: 100%; max-width: 24rem; margin-inline: auto }
.signed-out, .signed-out dialog { visibility: hidden } /* A modal dialog doesn't inherit this. */
.sign-in-again { width: 26rem; border: 0; background: none; box-shadow: none }
.sign-in-again[open] { display: grid; gap: 1rem }
.sign-in-again > .row { order: -1 }
.sign-in-again::backdrop { background: var(--background) }
fieldset[name=code] { display: contents }
