.referral-prompt { display: flex; flex-wrap: wrap; align-items: center; gap: .5rem 1rem; padding: .625rem 1rem; border: 1px solid var(--border); border-radius: var(--radius); background: var(--card); overflow-wrap: anywhere }
.referral-prompt.is-due { border-color: var(--warning); background: color-mix(in srgb, var(--warning) 8%, var(--card)) }
.referral-prompt > div { flex: 1 1 16rem; min-width: 0 }
p, h2 { margin: 0 }
h2 { font-size: 1.125rem }
ul { margin: .25rem 0 0 }
.referrals { display: grid; grid-template-columns: minmax(0, 1fr); gap: .75rem }
.referrals > article { --gap: .5rem; margin: 0; padding: .875rem 1rem }
.outcome { overflow-wrap: anywhere }
.comment { margin-top: .375rem; white-space: pre-line }

@media print { .referral-prompt > :not(div), .link { display: none } }
