header {
  grid-column: 1 / -1;
  display: flex;
  flex-wrap: wrap;
  align-items: center;
  gap: 8px 16px;
}

h1 {
  margin-inline-end: auto;
  font-size: 1.55rem;
  letter-spacing: 0;
}

h1 em { color: var(--ember) }

.stars {
  color: #ffffff2e;
  font-size: 11px;
}

.earned { color: var(--gold) }
