.workbench { display: grid; gap: 1rem 1.5rem; align-items: start }
.form-side { border: 1px solid var(--border); border-radius: var(--radius); background: var(--card) }
.advice-side { display: grid; gap: 1.5rem; align-content: start; min-width: 0 }
.switcher { display: none }

/* The form scrolls by itself, so it stays beside however much advice there is. */
@media screen and (min-width: 56rem) {
  .workbench { grid-template-columns: minmax(0, 5fr) minmax(0, 7fr) }
  .form-side { position: sticky; top: calc(var(--look-bars) + 1rem); max-height: calc(100dvh - var(--look-bars) - 2rem); overflow-y: auto }
}

@media screen and (width < 56rem) {
  .switcher { display: flex }
  .switcher button { flex: 1 }
  .workbench:not(.shows-form) .form-side, .shows-form .advice-side { display: none }
}

@media print {
  .workbench { display: flex; flex-direction: column-reverse; align-items: stretch }
}
