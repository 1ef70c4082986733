.legend {
  position: absolute;
  top: 10px;
  right: 10px;
  display: grid;
  gap: 4px;
  padding: 5px;
  border-radius: 10px;
  background: #17110fc8;
}

p {
  display: flex;
  align-items: center;
  gap: 6px;
  margin: 0 4px;
  font-size: 11px;
}

.ramp {
  flex: 1;
  height: 5px;
  border-radius: 3px;
}

.bead {
  width: 7px;
  height: 7px;
  border-radius: 50%;
  background: #fff;
}

.hours { background: linear-gradient(90deg, #6cb8ff, #52e6c5, #c8ee62, #ffb640, #ff4f7b) }
.glaze { background: linear-gradient(90deg, #2e262d, #4a4f78, #f2fbff) }

@media (max-width: 600px) {
  .legend {
    position: static;
    grid-template-columns: auto 1fr;
    padding: 8px 0 0;
    background: none;
  }
}
