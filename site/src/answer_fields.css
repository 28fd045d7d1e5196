.choices { display: flex; flex-wrap: wrap; gap: .375rem }
.choices button { min-width: 4rem; font-weight: 500; white-space: normal; border: 1px solid color-mix(in srgb, var(--input) 55%, transparent); background: var(--card) }
.choices button:hover { border-color: var(--primary) }
.choices button[aria-pressed=true] { border-color: var(--primary); background: var(--primary); color: var(--primary-foreground); print-color-adjust: exact }

.number-field { display: flex; flex-flow: row wrap; align-items: center; gap: .375rem }
.number-field .input { width: 12rem }
.number-field .field-error { flex-basis: 100%; margin: 0 }
select { max-width: 20rem }
