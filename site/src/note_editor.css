.editor { display: grid; gap: 1.5rem 2rem; align-items: start }
.editor > form { max-width: none; margin: 0 }
.pair { display: grid; grid-template-columns: repeat(auto-fit, minmax(12rem, 1fr)); gap: 1rem; align-items: start }
[role=radiogroup] { --gap: .5rem 1.25rem }
[role=radiogroup] label { display: flex; align-items: center; gap: .4rem }

@media (min-width: 56rem) {
  .editor { grid-template-columns: minmax(0, 7fr) minmax(0, 5fr) }
}
