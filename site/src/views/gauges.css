.gauges { position: absolute; top: 12px; right: 24px; text-align: right }
.clock { font-family: var(--serif); font-size: 1.05rem }
.clock strong { font-size: 2.3rem; line-height: 1.1; font-variant-numeric: lining-nums tabular-nums }
.urgent { color: var(--trouble) }

ul { display: grid; justify-items: end; gap: 4px; margin: 4px 0 0; padding: 0; list-style: none }
li { margin: 0; padding: 2px 10px; border-radius: 1em; background: #fffaeed0; font-size: .78rem }
.load { background: var(--ink); color: #ffd97a; font-size: .9rem; font-weight: 700 }

@media (max-width: 640px) {
  .gauges { top: 6px; right: 14px }
  .clock { font-size: .85rem }
  .clock strong { font-size: 1.5rem }
  ul { gap: 2px; margin-top: 0 }
  li { padding: 0 7px; font-size: .66rem }
}
