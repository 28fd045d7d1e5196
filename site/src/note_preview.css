.preview { --gap: .625rem; position: sticky; top: calc(var(--look-bars) + 1rem) }
h2 { margin: 0; font-size: 1.0625rem }
h2:not(:first-child) { margin-top: 1rem }
