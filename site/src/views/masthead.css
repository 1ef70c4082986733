header {
  grid-column: 1 / -1;
  display: flex;
  flex-wrap: wrap;
  align-items: center;
  gap: 8px 16px;
}

h1 {
  margin: 0 auto 0 0;
  font-size: 1.55rem;
  letter-spacing: 0;
}

h1 em { color: var(--ember) }

.stars {
  color: #ffffff2e;
  font-size: 11px;
}

.earned { color: var(--gold) }

@media (max-width: 860px) {
  header { gap: 8px 0 }
  h1 { font-size: clamp(1.05rem, 4vw, 1.55rem) }

  .segmented {
    order: 1;
    width: 100%;
  }

  .segmented button {
    flex: 1;
    flex-wrap: wrap;
    gap: 0 6px;
    height: auto;
    padding: 3px 6px;
  }
}

@media (max-width: 520px) {
  .stars { width: 100% }
}
