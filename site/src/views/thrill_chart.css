.thrill-chart {
  display: grid;
  grid-template-columns: minmax(0, 1fr);
  gap: 6px;
  padding-top: 8px;
}

.total { padding-inline: 6px }
.total b { font-size: 1.1rem }

.bend {
  display: grid;
  grid-template-columns: 4.2em minmax(0, 1fr) 5.2em;
  align-items: center;
  gap: 6px;
  width: 100%;
  min-height: 28px;
  padding: 0 6px;
  border-radius: 6px;
  font-size: 13px;
  font-variant-numeric: tabular-nums;
  white-space: nowrap;
}

.bend[aria-pressed="true"] { background: #ffffff1a }

/* An old day's shares are still there to be read. */
.bend:disabled { opacity: 0.8 }

.groove, .fill {
  display: block;
  height: 12px;
  border-radius: 4px;
}

.groove { background: #ffffff0d }

.share b {
  display: inline-block;
  min-width: 1.8em;
  text-align: end;
}

.gain { color: #86ec8b }
.loss { color: var(--bad) }
