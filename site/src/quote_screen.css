/* This stays on one row on a phone, to leave room for the advice. */
.quote-header { display: grid; grid-template-columns: minmax(0, 1fr) auto; overflow-wrap: anywhere }
.tick { display: flex; flex: none; align-items: center; gap: .4rem; font-size: .8125rem; font-weight: 500 }
