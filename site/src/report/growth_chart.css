.plots { display: grid; grid-template-columns: repeat(auto-fit, minmax(280px, 1fr)); gap: 12px 24px }
.plot { margin: 0 8px 0 0 }
figcaption { display: flex; flex-wrap: wrap; gap: 0 16px; margin-bottom: 4px }
figcaption, .failing-days { font-size: 12.5px }

svg {
  display: block;
  width: 100%;
  height: 140px;
  overflow: visible;
  border: solid var(--border);
  border-width: 0 0 1px 1px;
}

path { fill: none; vector-effect: non-scaling-stroke }
.amounts { stroke: var(--primary-text); stroke-width: 2; stroke-linejoin: round }
.bound { stroke: var(--foreground); stroke-dasharray: 4 3 }

/* The outline keeps a single day in sight, even among ten years. */
.failing { fill: var(--bad); stroke: var(--bad); stroke-width: 2; opacity: 0.22 }

.axis { position: relative; height: 20px }
.axis small { position: absolute; top: 2px; translate: -50%; white-space: nowrap }
.axis small:first-child { translate: none }
.failing-days { margin: 0 }

.amounts-key::before, .bound-key::before, .failing-days::before {
  content: "";
  display: inline-block;
  width: 18px;
  margin-right: 6px;
  vertical-align: middle;
  border-top: var(--line);
}

.amounts-key { --line: 2px solid var(--primary-text); font-weight: 700 }
.bound-key { --line: 1px dashed var(--foreground) }
.failing-days { --line: 12px solid color-mix(in srgb, var(--bad) 22%, transparent) }
