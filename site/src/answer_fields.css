.choices { display: flex; flex-wrap: wrap; gap: .375rem }
.choices button { min-width: 4rem; font-weight: 500; white-space: normal; border: 1px solid color-mix(in srgb, var(--input) 55%, transparent); background: var(--card) }
.choices button:hover { border-color: var(--primary) }
.choices button[aria-pressed=true] { border-color: var(--primary); background: var(--primary); color: var(--primary-foreground); print-color-adjust: exact }

.entry { display: flex; flex-flow: row wrap; align-items: center; gap: .375rem }
.entry .input { width: 12rem }
.entry .field-error { flex-basis: 100%; margin: 0 }
select { width: min(20rem, 100%) }
