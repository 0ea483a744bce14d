.line { display: grid; grid-template-columns: 1fr 1fr 48px; align-items: center; gap: 2px 8px }
.line > button { place-self: center end }
form input { width: 100%; min-width: 0; text-align: right }
form .input small { flex: none; width: 40px; font-size: 12px }

/* A row's fields stand side by side under the headings, and any remarks go below them. */
.line > :global(label) { position: relative; display: block; min-width: 0 }
.line > :global(label > span:first-child) { position: absolute; clip-path: inset(50%) }
.ignored, .line > :global(.misfit) { order: 1; grid-column: 1 / -1 }
.misfit { color: var(--bad) }
