h2 { margin: 6px 0 0; font-size: 14px }

.bar {
  display: flex;
  align-items: center;
  gap: 8px;
  min-width: 180px;
  font-variant-numeric: tabular-nums;
}

.fill { height: 10px; border-radius: 5px; background: var(--primary-text); opacity: 0.4 }
.tightest { color: var(--capping); font-weight: 700 }
.tightest .fill { background: var(--capping); opacity: 1 }

.upgrade {
  display: grid;
  gap: 0;
  justify-items: start;
  padding: 10px 16px;
  border: 1px solid var(--border);
  border-radius: 10px;
}

.upgrade:hover { border-color: var(--good) }
.upgrade strong { color: var(--good); font-size: 18px }

/* The last column holds numbers, but its bars start from the left. */
.margins :global(th:last-child), .margins :global(th:last-child *) {
  text-align: start;
  justify-content: start;
}
