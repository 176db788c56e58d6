.book { max-width: 1280px; margin: 0 auto; padding: 28px 24px; animation: open 1s both }
header { display: grid; gap: 8px; justify-items: center; margin-bottom: 28px; text-align: center }
h2 { font-size: clamp(1.7rem, 4.5vw, 2.9rem); line-height: 1.1; outline: none }
.dateline { font: 600 1.05rem var(--serif); color: var(--rust) }
.summary { font: 1.15rem var(--serif); color: var(--faded) }

.pages {
  --verse-size: 1.02rem;
  padding: 26px 28px 36px; border: 1px solid var(--rule); border-radius: 10px;
  background: linear-gradient(90deg, #0000 45%, #a8733a18 50%, #0000 55%), var(--page);
  box-shadow: 0 12px 36px #7a4a1a24;
}
.running-heads { display: grid; grid-template-columns: 1fr 1fr; text-align: center; font: italic 1.9rem/1.1 var(--serif) }
small { display: block; font: italic .85rem var(--serif); color: var(--faded) }

h3 {
  grid-column: 1 / -1; display: flex; gap: 16px; align-items: center; width: 100%;
  font-size: 1.15rem; font-variant: small-caps; letter-spacing: .05em; color: var(--rust);
}
h3::before, h3::after { content: ""; flex: 1; border-top: 1px solid var(--rule) }

.spread {
  display: grid; grid-template-columns: 1fr 70px 1fr; gap: 10px 12px; align-items: center;
  margin-top: 18px; break-inside: avoid;
}
.there, .back { display: grid; gap: 16px; align-items: center }
.there { grid-template-columns: 165px 1fr }
.back { grid-template-columns: 1fr 165px }
.back div { order: -1 }
.unmet { font-style: italic; color: var(--faded) }
.gutter { text-align: center; font: 600 1rem/1.1 var(--serif) }
.rubric {
  margin-bottom: 2px; color: var(--faded);
  font-size: .68rem; font-style: normal; font-weight: 700; letter-spacing: .1em; text-transform: uppercase;
}
.rubric[data-omen="help"] { color: var(--help) }
.rubric[data-omen="trouble"] { color: var(--trouble) }

.turning { display: grid; gap: 12px; justify-items: center; margin-top: 18px }
.turning :global(canvas) { max-width: 300px }

@keyframes open { from { opacity: 0 } }

/* The verses still face each other on a narrow screen, with their pictures above them. */
@media (max-width: 1200px) {
  .spread { align-items: start }
  .there, .back { grid-template-columns: minmax(0, 360px); justify-content: center; gap: 8px }
  .back div { order: 0 }
  .gutter { align-self: center }
}

@media (max-width: 640px) {
  .book { padding: 20px 6px }
  .pages { --verse-size: .86rem; padding: 18px 10px 24px }
  .spread { grid-template-columns: 1fr 1fr; gap: 6px 16px }
  .gutter { grid-area: 2 / 1 / 3 / 3; font-size: .85rem }
  .gutter small { display: inline; margin-left: .3em }
  .rubric { font-size: .6rem; letter-spacing: .04em }
}
