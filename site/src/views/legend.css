.legend {
  position: absolute;
  top: 10px;
  right: 10px;
  display: grid;
  gap: 4px;
  padding: 5px;
  border-radius: 10px;
  background: #17110fc8;
}

p {
  display: flex;
  align-items: center;
  gap: 6px;
  margin: 0 4px;
  font-size: 11px;
}

.ramp {
  flex: 1;
  height: 5px;
  border-radius: 3px;
}

.bead {
  width: 7px;
  height: 7px;
  border-radius: 50%;
  background: #fff;
}

.hours { background: linear-gradient(90deg, #6cb8ff, #52e6c5, #c8ee62, #ffb640, #ff4f7b) }
.glaze { background: linear-gradient(90deg, #2e262d, #4a4f78, #f2fbff) }
.heat { background: linear-gradient(90deg, #625c68 15%, #d2483c 15%, #ffb028, #fffff0) }

/* Over a small picture, it has to keep clear of the gate. */
@media (min-width: 601px) {
  @container (max-width: 640px) {
    .legend button {
      padding-inline: 5px;
      font-size: 11px;
    }
  }
}

@media (max-width: 600px) {
  .legend {
    position: static;
    display: flex;
    flex-wrap: wrap;
    padding: 8px 0 0;
    background: none;
  }

  p:has(.ramp) { flex: 1 0 140px }
}
