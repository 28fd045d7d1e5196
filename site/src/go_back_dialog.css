form { overflow-wrap: anywhere }
h2 { outline: none }
p { margin: 0 }

/* A name may differ only in its spacing. */
b { color: var(--foreground); white-space: pre-wrap }
