.form-panel > header, .question > header { display: flex; align-items: baseline; justify-content: space-between; gap: 1rem; margin: 0; flex-wrap: nowrap }
.form-panel { margin: 0; padding: 0; border: 0 }
.form-panel > header { padding: .875rem 1.125rem }
h2 { margin: 0; font-size: 1.125rem }
ol { margin: 0; padding: 0; list-style: none }

.question { display: grid; gap: .4rem; margin: 0; padding: .875rem 1.125rem; border-top: 1px solid var(--border); outline: none; break-inside: avoid }
.question.next { background: color-mix(in srgb, var(--primary) 6%, transparent); box-shadow: inset 3px 0 var(--primary) }
h3 { margin: 0; font: 600 .9375rem/1.35 var(--font-sans); overflow-wrap: anywhere }
.question small.muted { margin-top: -.3rem }
.question .link, .waiting { flex: none; font-size: .8125rem; color: var(--muted-foreground) }
.next .waiting { font-weight: 600; color: var(--primary-text) }

@media print { .question .link { display: none } }
