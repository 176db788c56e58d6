.almanac { display: grid; grid-template-columns: minmax(0, 1fr); gap: 6px }
h3 { font-size: 1.1rem }
.blank { font-size: .85rem; color: var(--faded) }
.almanac :global(tr) { --row-background: var(--page) }
.almanac :global(:is(th, td):first-child) { text-align: start }
a { color: var(--rust); text-decoration: underline }
