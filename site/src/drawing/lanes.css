.edge { stroke: var(--border) }
.title { fill: color-mix(in srgb, var(--tint) 80%, var(--foreground)); font-weight: 700 }
.unit { fill: var(--muted-foreground); font-size: 11px }

.area {
  fill: var(--tint);
  fill-opacity: 0.22;
  stroke: var(--tint);
  stroke-width: 1.5;
  stroke-linejoin: round;
}

.bound { stroke: var(--foreground); stroke-dasharray: 4 3; opacity: 0.65 }
.figure { fill: var(--foreground); font-size: 12.5px; font-weight: 600; text-anchor: middle }
.outside { fill: var(--bad) }
.blank { fill: var(--bad); opacity: 0.08 }
