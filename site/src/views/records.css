.records {
  position: relative;
  container-type: inline-size;
  padding-top: 2px;
}

.records :global([role="tabpanel"]) {
  margin: 0;
  padding: 0;
}

.badge {
  position: absolute;
  top: 9px;
  right: 14px;
}

/* There's no room for it beside the tabs. */
@container (max-width: 300px) {
  .badge {
    position: static;
    justify-self: start;
  }
}
