.verdict { font: italic 1.05rem var(--serif); color: var(--faded) }
.new { font-weight: 700; color: var(--help) }
.row { justify-content: center; margin-top: 6px }
[role="status"] { font-size: .85rem; color: var(--faded) }
label { width: min(100%, 34rem) }

h2 { margin-bottom: 10px; font-size: 1.3rem }
ul { display: grid; grid-template-columns: repeat(3, 1fr); gap: 8px; margin: 0; padding: 0; list-style: none }
li { margin: 0; padding: 8px 10px; border: 1px dashed #cdb488; border-radius: 8px; color: var(--faded) }
strong { display: block; font: italic 1rem/1.2 var(--serif) }
span { display: block; font-size: .74rem; line-height: 1.3 }
.earned { border: 1px solid var(--rust); background: var(--page) }
.earned strong { color: var(--rust); font-style: normal; font-weight: 700 }
