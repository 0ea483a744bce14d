fieldset { display: grid; gap: 6px; margin: 0; padding: 0; border: 0; min-width: 0 }
legend { margin-bottom: 6px; padding: 0; font-weight: 700 }
label { grid-template-columns: 1fr 136px; align-items: center; gap: 8px; font-weight: 400 }
.input { grid-column: 2 }

label :global(input) {
  width: 100%;
  min-width: 0;
  text-align: right;
  font-variant-numeric: tabular-nums;
}

label:has([aria-invalid="true"]) .input { border-color: var(--bad); outline-color: var(--bad) }

.input::after {
  content: attr(data-unit);
  flex: none;
  width: 40px;
  font-size: 12px;
  color: var(--muted-foreground);
}

.misfit { color: var(--bad) }
