@import "stet/look";

@palette { color: #1f5582; gray: warm }

:root {
  --font-size: 16px;
  --radius: 10px;
  --ember: light-dark(#c2540a, #fba55c);
}

.brand svg { color: var(--ember) }
.account { display: flex; align-items: center; gap: .5rem; color: inherit; text-decoration: none }
.field { display: grid; gap: .25rem; align-content: start }
.apply { width: 100%; max-width: 34rem; margin: 2rem auto }

.sign-in { width: 100%; max-width: 24rem; margin-inline: auto }
.signed-out { visibility: hidden }
.sign-in-again { width: 26rem; border: 0; background: none; box-shadow: none }
.sign-in-again[open] { display: grid; gap: 1rem }
.sign-in-again > .row { order: -1 }
.sign-in-again::backdrop { background: var(--background) }
fieldset[name=code] { display: contents }
