.note {
  display: flex; flex-direction: column; gap: .45rem; margin: 0; padding: .875rem 1rem; min-width: 0;
  border: 1px solid var(--border); border-left: 4px solid var(--tone); border-radius: var(--radius);
  background: var(--card); break-inside: avoid; overflow-wrap: anywhere;
}
header { display: flex; align-items: center; gap: .25rem .5rem; margin: 0 }
.origin { flex: 1; font-size: .8125rem; color: var(--muted-foreground) }
h3 { margin: 0; font: 600 1.0625rem/1.3 var(--font-sans) }
.body { margin: 0; white-space: pre-line }

/* A note that isn't in force for this customer. */
.quiet { border: 1px dashed color-mix(in srgb, var(--input) 60%, transparent); background: none }
.quiet h3 { font-size: .9375rem }
.quiet .body { font-size: .875rem; color: var(--muted-foreground) }

.conditions { display: flex; flex-wrap: wrap; gap: .3rem; margin: .1rem 0 0; padding: 0; list-style: none }
li { display: flex; align-items: center; gap: .3em; margin: 0; padding: .1em .5em; font-size: .8125rem; border: 1px solid transparent; border-radius: .3rem; background: var(--muted) }
li b { font-weight: 600 }
li [role=img] { display: flex; flex: none }
.met [role=img] { color: var(--good) }
.open { border-color: var(--border); background: var(--card) }
.failed { color: var(--destructive); background: color-mix(in srgb, var(--destructive) 8%, transparent) }
