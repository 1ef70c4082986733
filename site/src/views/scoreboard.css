ul {
  display: grid;
  grid-template-columns: repeat(3, 1fr);
  gap: 6px;
  margin: 2px 0 0;
  padding: 0;
  list-style: none;
}

.goal {
  display: flex;
  align-items: center;
  gap: 6px;
  margin: 0;
  padding: 7px 7px;
  border-radius: 9px;
  background: #ffffff0d;
  font-size: 12px;
  font-weight: 600;
  line-height: 1.2;
  transition: background 0.3s;
}

.goal :global(svg) {
  flex: none;
  width: 18px;
  height: 18px;
  color: var(--muted-foreground);
}

.goal-met { background: #ffd24d26 }
.goal-missed { background: #ff7a851c }
.goal-missed :global(svg) { color: var(--bad) }

.goal-met :global(svg) {
  color: var(--gold);
  fill: var(--gold);
  animation: pop 0.5s;
}

.remark {
  min-height: 2.8em;
  line-height: 1.4;
}

.won { color: var(--gold) }

@keyframes pop {
  40% { scale: 1.7; rotate: 25deg }
}
