.records {
  position: relative;
  container-type: inline-size;
  padding-top: 2px;
}

.records :global([role="tabpanel"]) {
  margin: 0;
  padding: 0;
}

.badge {
  position: absolute;
  top: 9px;
  right: 14px;
}
