.key {
  display: flex;
  flex-wrap: wrap;
  justify-content: center;
}

.key button {
  padding: 3px 5px;
  border-radius: 6px;
  font-size: 12px;
  font-weight: 600;
}

.key [aria-pressed="true"] { background: #ffffff22 }
