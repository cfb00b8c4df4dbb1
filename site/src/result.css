.result {
  display: flex; flex-wrap: wrap; align-items: center; gap: 1.25rem 3rem; padding: clamp(1.25rem, 3vw, 2rem);
  border-radius: calc(var(--radius) * 1.6);
  background: linear-gradient(120deg, var(--glow), var(--faint-glow));
}
p { margin: 0 }
.verdict { flex: 2 1 20rem; display: grid; gap: .35rem }
.verdict h2 { margin: 0; font-size: 2rem; line-height: 1.15 }
.verdict .help { font-size: 3.25rem; color: var(--ember) }
.help small { font-size: 1.15rem; letter-spacing: 0; color: var(--foreground) }
.granted { font-weight: 600 }
.why { max-width: 36rem }
.eyebrow { font-size: .8rem; font-weight: 600; letter-spacing: .05em; text-transform: uppercase; color: var(--muted-foreground) }
.next { flex: 1 1 16rem; display: grid; justify-items: start; gap: .5rem; padding: 1.1rem 1.25rem; border-radius: var(--radius); background: var(--card) }
.advice { overflow-wrap: anywhere }

@media print { .next { display: none } }
