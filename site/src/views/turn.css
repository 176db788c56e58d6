.turn { display: grid; gap: 16px; align-content: start; outline: none }

aside { display: grid; gap: 6px; align-content: start; justify-self: center; width: 100%; max-width: 520px }
aside button { justify-self: center }

.story {
  display: flex; flex-wrap: wrap; gap: 8px 32px; align-items: center; justify-content: space-between;
  min-height: 84px; animation: appear .9s both;
}
.story header { flex: 1 1 230px }
h2 { font-size: 1.85rem; line-height: 1.15 }
.weather { margin-top: 4px; font: 1.05rem var(--serif) }
.cause { margin-top: 4px; font-size: .82rem; color: var(--faded) }
.omen {
  margin-right: 6px; padding: 1px 8px; border-radius: 1em; color: white;
  font-size: .7rem; letter-spacing: .06em; text-transform: uppercase;
}
.help { background: var(--help) }
.trouble { background: var(--trouble) }
.lost { flex-basis: 100%; font: 700 1.12rem/1.2 var(--serif); color: var(--trouble) }

.cards { display: grid; grid-template-columns: repeat(auto-fill, minmax(max(180px, 26%), 1fr)); gap: 12px }

.choice {
  --accent: #5b4a52;
  display: grid; grid-template-columns: 1fr auto; gap: 5px 8px;
  align-content: start; align-items: center; justify-content: stretch;
  height: auto; padding: 10px 14px 12px; text-align: left; white-space: normal;
  background: var(--page); color: var(--ink);
  border: 1px solid var(--rule); border-top: 4px solid var(--accent); border-radius: 8px;
  cursor: pointer; transition: opacity .3s, translate .15s, box-shadow .15s;
}
.choice:disabled { opacity: .4; cursor: default }
.choice:enabled:hover { translate: 0 -2px; box-shadow: 0 6px 16px #7a4a1a30 }
/* This fills the gap that a lifted card leaves, so that a pointer on its edge doesn't lose it. */
.choice:enabled:hover::after { content: ""; position: absolute; inset: 100% 0 -3px }
.choice[data-kind="Topple"] { --accent: #a8431f }
.choice[data-kind="Borrow"] { --accent: #25619e }
.choice[data-kind="Promise"], .choice[data-kind="Shortcut"] { --accent: #7b3f8c }
.choice[data-kind="Leave for later"], .choice[data-kind="Carry"] { --accent: #8a6206 }
.choice[data-kind="Wait"] { --accent: var(--help) }

.briefing { grid-column: 2 / -1; align-self: center; padding-left: 12px; font-size: .92rem; line-height: 1.5 }

.kind {
  display: flex; gap: 7px; align-items: center; color: var(--accent);
  font-size: .7rem; font-weight: 700; letter-spacing: .1em; text-transform: uppercase;
}
kbd { letter-spacing: 0 }
.cost { font: 700 1.35rem/1.1 var(--serif); font-variant-numeric: lining-nums }
.label, .hint, .notes { grid-column: 1 / -1 }
.label { font: 600 1.12rem/1.2 var(--serif) }
.hint { font-size: .8rem; font-weight: 400; line-height: 1.35; color: var(--faded) }
.notes { display: grid; gap: 2px }
.note { font-size: .78rem; font-weight: 600; line-height: 1.3 }
.good-note { color: var(--help) }
.bad-note { color: var(--trouble) }

@keyframes appear { from { opacity: 0 } }

@media (max-width: 640px) {
  .story { --verse-size: 1.05rem }
  h2 { font-size: 1.5rem }
  .cards { grid-template-columns: 1fr }
  .briefing { grid-column: 1; order: -1; padding: 0 }
}
@media (hover: none) { kbd { display: none } }
