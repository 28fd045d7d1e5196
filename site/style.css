@import "stet/look";

@palette { color: #1f4e8c; gray: warm }

:root {
  --font-heading: "Iowan Old Style", Charter, Georgia, serif;
  --good: light-dark(#166a45, #7ad4a8);
}

.welcome { max-width: 26rem; margin: 6vh auto 1.75rem; text-align: center; justify-items: center }
.welcome svg { width: 3.25rem; height: 3.25rem; margin: 0 auto .75rem; padding: .6rem; border-radius: .75rem; color: var(--primary-foreground); background: var(--primary) }
.sign-in { width: 100%; max-width: 24rem; margin-inline: auto }
.signed-out { visibility: hidden }
.sign-in-again { width: 26rem; border: 0; background: none; box-shadow: none }
.sign-in-again[open] { display: grid; gap: 1rem }
.sign-in-again > .row { order: -1 }
.sign-in-again::backdrop { background: var(--background) }
fieldset[name=code] { display: contents }
.account-link { display: flex; align-items: center; gap: .5rem; color: inherit; text-decoration: none }
.second-line { display: block; color: var(--muted-foreground) }

/* An underwriter's six links would push Sign out off a tablet's bar. */
@media (48rem <= width < 66rem) {
  .shell nav svg, .account-link .wide-only { display: none }
}

/* A level sets --tone for its badge and for the edge of its note. */
.level-decline { --tone: light-dark(#b42318, #ff9c94) }
.level-refer { --tone: light-dark(#9a4a00, #fbb65c) }
.level-act { --tone: light-dark(#1f4e8c, #94bdf5) }
.level-inform { --tone: var(--good) }
.level {
  display: inline-flex; align-items: center; gap: .3em; padding: .1em .6em .1em .45em;
  border-radius: 1em; font-size: .8125rem; font-weight: 600; white-space: nowrap;
  color: var(--tone); background: color-mix(in srgb, var(--tone) 11%, transparent);
}
.level svg { width: 1em; height: 1em }

.relation { display: flex; gap: .4rem; margin: 0; font-size: .875rem }
.relation:not(.warning) { color: var(--muted-foreground) }
.relation svg { flex: none; margin-top: .2em }
