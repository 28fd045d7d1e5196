.ask-next {
  display: grid; gap: .5rem; margin: 0; padding: 1rem 1.25rem; outline: none;
  border: 1px solid color-mix(in srgb, var(--primary) 35%, transparent); border-radius: var(--radius);
  background: color-mix(in srgb, var(--primary) 7%, var(--card));
}
.done { border-color: color-mix(in srgb, var(--good) 35%, transparent); background: color-mix(in srgb, var(--good) 7%, var(--card)) }
.done h2 { color: var(--good) }
header { display: flex; justify-content: space-between; align-items: baseline; margin: 0; font-size: .8125rem }
.eyebrow { font-weight: 700; letter-spacing: .06em; text-transform: uppercase; color: var(--primary-text) }
h2 { display: flex; align-items: center; gap: .5rem; margin: 0; font-size: 1.375rem; overflow-wrap: anywhere }
p { margin: 0 }
h2 + p { margin-top: -.3rem }
.reason { margin: 0; font-size: .875rem; color: var(--muted-foreground) }

@media print { header .link { display: none } }
