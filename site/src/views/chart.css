.chart { --help-band: #3aa597; --trouble-band: #f0bfa6; margin: 0 }
svg { display: block; width: 100%; height: auto }
text { font: 20px var(--serif); fill: var(--faded) }
.rule { stroke: var(--rule); stroke-width: 1.5 }
line.noon { stroke: var(--rust); stroke-width: 3 }
text.noon { fill: var(--rust); font-weight: 700 }
.help { fill: var(--help-band); background: var(--help-band) }
.trouble { fill: var(--trouble-band); background: var(--trouble-band) }
polyline { fill: none; stroke: var(--ink); stroke-width: 4; stroke-linejoin: round; stroke-linecap: round }
circle { fill: #eef2f8; stroke: var(--ink); stroke-width: 3.5 }
.preview { opacity: .5 }
.roads { stroke: var(--ink); stroke-width: 2.5; stroke-dasharray: 4 8; stroke-linecap: round }

figcaption {
  display: flex; flex-wrap: wrap; gap: 2px 14px; justify-content: center;
  margin-top: 4px; font-size: .78rem; text-align: center; color: var(--faded);
}
i { display: inline-block; width: 16px; height: 9px; margin-right: 5px; border-radius: 2px }
.dashes { height: 4px; border-top: 2px dotted var(--ink); border-radius: 0 }
.too-far { color: var(--trouble); font-weight: 700 }
