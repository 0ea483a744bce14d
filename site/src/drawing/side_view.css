.side-view { display: block; width: 100%; font-size: 12px; user-select: none }
.air { fill: light-dark(#f1f8fa, #0f1c22) }
.ground { fill: light-dark(#e4e1d8, #242620) }
.rule { stroke: var(--muted-foreground); stroke-opacity: 0.3; stroke-dasharray: 2 5 }
.rule.floor { stroke-opacity: 0.6; stroke-dasharray: none }

.stand {
  fill: none;
  stroke: var(--muted-foreground);
  stroke-width: 2;
  stroke-linejoin: round;
  opacity: 0.3;
}

.name { fill: var(--foreground); font-weight: 700; text-anchor: middle }
.note { fill: var(--muted-foreground) }
.level { text-anchor: middle }
.movable { cursor: ns-resize }
.column { fill: var(--primary-text); opacity: 0 }
.stage:hover .column { opacity: 0.04 }
.stage.selected .column { opacity: 0.09 }
.selected .name { fill: var(--primary-text) }
.cap-tag rect { fill: var(--capping) }
.off-tag rect { fill: var(--foreground) }

.cap-tag text, .off-tag text {
  fill: var(--card);
  font-size: 11px;
  font-weight: 700;
  text-anchor: middle;
}

.again { opacity: 0.45 }

.key {
  display: flex;
  flex-wrap: wrap;
  gap: 2px 16px;
  margin: 0;
  padding: 7px 104px 7px 12px;
  font-size: 12px;
}

.key span::before {
  content: "";
  display: inline-block;
  width: 18px;
  margin-right: 6px;
  vertical-align: middle;
  border-top: var(--line);
}

.key em { margin-left: auto }
.falls { --line: 5px solid #2a9cc4 }
.lifted { --line: 5px solid #e08a1e }
.stopped { --line: 5px solid var(--bad) }
.limit { --line: 1px dashed var(--foreground) }
