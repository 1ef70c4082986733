.logbook {
  border: 0;
  background: none;
  font-size: 13px;
}

.logbook :global(table) { background: none }

.logbook :global(:is(th, td)) {
  height: auto;
  padding: 3px 4px !important;
  vertical-align: middle;
  background: none;
  white-space: nowrap;
}

.logbook :global(th) { font-size: 11.5px }
.logbook :global(tr:has([aria-pressed="true"])) { background: #ffffff1a }

.rider {
  display: grid;
  grid-template-columns: 9px auto;
  align-items: center;
  gap: 0 7px;
  line-height: 1.15;
  white-space: nowrap;
}

.rider i { color: var(--ember) }

.rider small {
  grid-column: 2;
  color: var(--muted-foreground);
  font-size: 11px;
  white-space: normal;
}

.dot {
  width: 9px;
  height: 9px;
  border-radius: 50%;
}

.result {
  display: block;
  width: 8.6em;
  line-height: 1.15;
  white-space: normal;
  text-wrap: balance;
}

.mishap { color: var(--bad) }
.cell-start { color: var(--muted-foreground) }

@container (max-width: 420px) {
  .logbook :global(:is(th, td):first-child) { display: none }
  .logbook :global(th) { white-space: normal }
  .result { width: 5.6em }
}
