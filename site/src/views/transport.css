.transport {
  display: flex;
  flex-wrap: wrap;
  align-items: center;
  gap: 6px 10px;
}

.draw { height: 40px }

.draw[aria-pressed="true"] {
  border-color: transparent;
  background: var(--gold);
  color: #24140c;
}

.primary {
  min-width: 11.5em;
  height: 40px;
  font-weight: 700;
}

.clock {
  min-width: 2.7em;
  font-size: 1.1rem;
  font-weight: 700;
  font-variant-numeric: tabular-nums;
  text-align: end;
}

input {
  flex: 1 1 90px;
  width: auto;
  min-width: 0;
}

@media (max-width: 520px) {
  .primary { flex: 1 0 calc(100% - 170px); min-width: 0 }
  .clock, input, .skip { order: 1 }
}
