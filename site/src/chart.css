.chart { margin: 0; max-width: 44rem }
svg { display: block; width: 100%; height: auto }

text { fill: var(--muted-foreground); font-size: 13px }
.speed { text-anchor: end; dominant-baseline: central }
.second { text-anchor: middle }
.count { font-size: 12px; text-anchor: middle; dominant-baseline: central }

.swelling { color: #7fd6c2 }
.shrinking { color: #f0a3bd }

/* The outline keeps these clear of the lines that pass behind them. */
.arrow, .count {
  fill: currentColor;
  stroke: var(--background);
  stroke-width: 3;
  stroke-linejoin: round;
  paint-order: stroke;
}

.rule { stroke: var(--border) }
.zero { stroke: var(--muted-foreground) }
.playhead { stroke: var(--primary); opacity: 0.6 }
.shading, .swatch { fill: var(--primary); background: var(--primary); opacity: 0.25 }
.curve, .dashes { fill: none; stroke: var(--primary); stroke-width: 3; stroke-linecap: round }
.projected, .dashes { stroke-width: 2; stroke-dasharray: 5 7 }
.reading { fill: var(--foreground); stroke: var(--background); stroke-width: 2 }

figcaption {
  display: flex;
  flex-wrap: wrap;
  justify-content: center;
  gap: 0.25rem 1.25rem;
  margin-top: 0.5rem;
  color: var(--muted-foreground);
  font-size: 0.8125rem;
  text-align: center;

  .dot { color: var(--foreground) }
  .sample { display: inline-block; width: 31px; vertical-align: middle }
  .swatch { display: inline-block; width: 1.25rem; height: 0.75rem; vertical-align: -0.1rem }
}

/* The picture is scaled down on a phone, so its words start larger. */
.narrow {
  > svg { width: calc(100% + 1.5rem); max-width: none; margin-inline: -1rem -0.5rem }
  text { font-size: 20px }
  .count { font-size: 18px }
}
