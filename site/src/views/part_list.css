.parts { display: grid; gap: 2px }
.parts > .row { margin-top: 8px }
.parts :global(ul) { gap: 2px }

.first, .parts :global(li) {
  min-height: 32px;
  padding: 0 4px;
  gap: 4px;
  border: 0;
  border-radius: 8px;
  background: var(--card);
}

.first { display: flex; padding-left: 40px }

.first:has([aria-pressed="true"]), .parts :global(li:has([aria-pressed="true"])) {
  background: color-mix(in srgb, var(--primary) 14%, var(--card));
}

.part { display: flex; flex: 1; align-items: center }
.pick { flex: 1; min-height: 32px; text-align: start; background: none }
.pick[aria-pressed="true"] { color: var(--primary-text); font-weight: 700 }
.part input { flex: none; margin: 0 10px }
.units { width: 22px; text-align: center; font-variant-numeric: tabular-nums }
.kind { display: block; padding: 6px 8px 0; font-size: 11px; font-weight: 700 }
