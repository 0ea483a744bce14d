.plots { display: grid; grid-template-columns: repeat(auto-fit, minmax(280px, 1fr)); gap: 12px 24px }

.plot {
  display: grid;
  grid-template-columns: auto minmax(0, 1fr);
  align-content: end;
  margin: 0 8px 0 0;
}

figcaption { grid-column: span 2; display: flex; flex-wrap: wrap; gap: 0 16px; margin-bottom: 4px }
figcaption, .failing-days { font-size: 12.5px }

svg {
  display: block;
  width: 100%;
  height: 140px;
  overflow: visible;
  border: solid var(--border);
  border-width: 0 0 1px 1px;
}

path { fill: none; vector-effect: non-scaling-stroke }
.rules { stroke: var(--border) }
.amounts { stroke: var(--primary-text); stroke-width: 2; stroke-linejoin: round }
.bound { stroke: var(--foreground); stroke-dasharray: 4 3 }

/* The outline keeps a single day in sight, even among ten years. */
.failing { fill: var(--bad); stroke: var(--bad); stroke-width: 2; opacity: 0.22 }

/* The labels share one cell, so that the scale is as wide as the widest of them. */
.scale { display: grid; place-items: end; margin-right: 6px; white-space: nowrap }
.scale small { grid-area: 1 / 1; position: relative; translate: 0 50% }

.axis { grid-column: 2; position: relative; height: 24px }
.axis small { position: absolute; top: 6px; translate: -50%; white-space: nowrap }
.axis small:first-child { translate: calc(0.5ch - 100%) }
.scale small, .axis small { font-size: 11px }
.failing-days { margin: 0 }

.amounts-key::before, .bound-key::before, .failing-days::before {
  content: "";
  display: inline-block;
  width: 18px;
  margin-right: 6px;
  vertical-align: middle;
  border-top: var(--line);
}

.amounts-key { --line: 2px solid var(--primary-text); font-weight: 700 }
.bound-key { --line: 1px dashed var(--foreground) }
.failing-days { --line: 12px solid color-mix(in srgb, var(--bad) 22%, transparent) }
