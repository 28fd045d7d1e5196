section, .notes { display: grid; gap: .625rem; margin: 0; padding: 0; border: 0 }
h2 { margin: 0; font-size: 1.125rem }
section > p { margin: 0 }
.count { margin-left: .25rem; font: 600 .8125rem var(--font-sans); padding: .1em .55em; border-radius: 1em; background: var(--muted); vertical-align: .15em }
.undecided .notes, .ruled-out .notes { grid-template-columns: repeat(auto-fill, minmax(min(19rem, 100%), 1fr)) }
details { margin: 0; padding: 0; border: 0; background: none }
details[open] > summary { margin-bottom: .625rem }
.ruled-out > summary { font: 600 1.125rem var(--font-sans); color: var(--muted-foreground) }
.overridden > summary { min-height: 0; padding: 0; font-size: .875rem; font-weight: 400; color: var(--muted-foreground) }
