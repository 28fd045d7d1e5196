.search { width: 20rem }
.subject { display: grid; gap: .625rem; margin: 0 0 1.75rem; padding: 0; border: 0 }
.subject h2 { margin: 0; font-size: 1.125rem }
.cards { display: grid; gap: .75rem; grid-template-columns: repeat(auto-fill, minmax(min(26rem, 100%), 1fr)) }
footer { margin: auto 0 0; padding-top: .25rem }
footer .row { --gap: .25rem }

@media (width < 40rem) { .search { width: 100% } }
