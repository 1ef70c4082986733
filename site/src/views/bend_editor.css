.bar {
  display: flex;
  flex-wrap: wrap;
  align-items: center;
  gap: 5px;
}

.bar h2 { margin-inline-end: 4px }
.bar .end { margin-inline-start: auto }

.chip {
  width: 27px;
  height: 27px;
  border-radius: 50%;
  background: #ffffff14;
  font-weight: 700;
  text-align: center;
}

.chip[aria-pressed="true"] {
  background: var(--ember);
  color: #24140c;
}

.shape {
  display: grid;
  grid-template-columns: 116px minmax(0, 1fr);
  align-items: center;
  gap: 14px;
}

.sliders {
  display: grid;
  grid-template-columns: auto minmax(0, 1fr) 2.6em;
  align-items: center;
  gap: 8px 10px;
}

input { width: 100% }

output {
  font-weight: 700;
  font-variant-numeric: tabular-nums;
  text-align: end;
  white-space: nowrap;
}

p { font-size: 12.5px }
