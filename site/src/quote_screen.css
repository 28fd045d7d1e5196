/* This stays on one row on a phone, to leave room for the advice. */
.quote-header { display: grid; grid-template-columns: minmax(0, 1fr) auto; overflow-wrap: anywhere }

/* The status has a place kept for it, so that the form doesn't move as it comes and goes. */
.quote-header { grid-template-rows: auto minmax(1.5rem, 1fr); row-gap: .125rem; align-items: start }
.quote-header > hgroup { grid-row: 1 / 3 }
.quote-header > .row { justify-content: end }
.quote-status { grid-area: 2 / 2; display: flex; justify-content: end; min-width: 6.5rem }

.tick { display: flex; flex: none; align-items: center; gap: .4rem; font-size: .8125rem; font-weight: 500 }
