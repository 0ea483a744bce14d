.summary {
  display: grid;
  grid-template-columns: 1fr 1fr 1.4fr 1fr;
  gap: 12px 24px;
  margin: 0;
}

dt { color: var(--muted-foreground); font-size: 12px; font-weight: 600 }
dd { margin: 0; font-size: 12.5px; line-height: 1.35 }
.amount { font-size: 24px; font-weight: 700; letter-spacing: -0.02em }

/* Notes have room for two lines, so that the drawing stays still as they change. */
.muted { min-height: 2lh }
#capacity .amount { color: var(--primary-text) }
#culprit .amount { color: var(--capping) }

.verdict {
  --tone: var(--good);
  display: flex;
  align-items: start;
  gap: 10px;
  padding: 7px 14px;
  background: color-mix(in srgb, var(--tone) 11%, var(--card));
}

.verdict.failing { --tone: var(--bad) }
.verdict > div { flex: 1 }
.verdict > :global(svg) { flex: none; margin-top: 3px; color: var(--tone) }
.verdict strong { color: var(--tone) }
.thinned, .outgrown { color: var(--capping); font-weight: 600 }
.verdict ul, .verdict p { margin: 0; padding: 0; list-style: none }

@media (max-width: 1150px) {
  .summary { grid-template-columns: 1fr 1fr }
  .amount { font-size: 20px }
}
