.outcomes {
  display: grid;
  grid-template-columns: repeat(auto-fit, minmax(210px, 1fr));
  gap: 12px 24px;
  margin: 0;
}

dt { color: var(--muted-foreground); font-size: 12px; font-weight: 600 }
dd { margin: 0; font-size: 12.5px; line-height: 1.35 }
dd button { margin-top: 6px }
.amount { font-size: 20px; font-weight: 700; letter-spacing: -0.02em }
