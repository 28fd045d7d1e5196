.question-row { display: flex; flex: 1; flex-wrap: wrap; align-items: center; gap: .5rem 1rem; min-width: 0; padding-block: .25rem }
.question-row > :first-child { flex: 1 1 18rem; min-width: 0; overflow-wrap: anywhere }
.question-row h2 { margin: 0; font-size: 1rem }
.question-row p { margin: 0; font-size: .875rem }
