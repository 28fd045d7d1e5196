.stack { --gap: .5rem }
.choice-row { display: grid; flex: 1; min-width: 0; grid-template-columns: 1fr auto; gap: .25rem }
.choice-row input { width: 100% }
.scale { display: grid; grid-template-columns: repeat(3, minmax(0, 1fr)); gap: .75rem; align-items: start }
.affected { display: grid; gap: .375rem; padding: .75rem 1rem; border-radius: var(--radius); background: var(--muted); font-size: .875rem; overflow-wrap: anywhere }
.affected > * { margin: 0 }
