.pipe { --pipe: #2a9cc4; --label: var(--capping) }
.pipe.pumped { --pipe: #e08a1e }
.pipe.blocked { --pipe: var(--bad); --label: var(--bad) }
.pipe path { fill: none; stroke-linejoin: round }
.pipe text { fill: var(--label); font-weight: 700; text-anchor: middle }
.bore { stroke: var(--pipe); stroke-width: 8; stroke-linecap: round }
.blocked .bore { stroke-dasharray: 7 4; stroke-linecap: butt }
.current { stroke: #fff; stroke-width: 2.5; stroke-linecap: round; stroke-dasharray: 3 11 }

@media (prefers-reduced-motion: no-preference) {
  .current { animation: run 0.6s linear infinite }
}

@keyframes run { to { stroke-dashoffset: -14 } }
