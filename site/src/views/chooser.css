.chooser { display: flex; flex-wrap: wrap; gap: 8px 24px; align-items: center; justify-content: space-between }
.today { font-size: .85rem; color: var(--faded) }
strong { display: block; font: 600 1.3rem var(--serif); color: var(--ink) }
form { display: flex; flex-flow: row wrap; gap: 8px; align-items: center; margin: 0 }
input { width: 5.5rem }
.refusal { flex-basis: 100%; font-size: .85rem; font-weight: 600; text-align: end; color: var(--trouble) }

@media (max-width: 640px) { .refusal { text-align: start } }
