svg { width: 100% }

text {
  fill: var(--muted-foreground);
  font-size: 11px;
}

text.bend {
  fill: var(--foreground);
  font-weight: 700;
}

.grid { stroke: #ffffff1c }

.curve {
  fill: none;
  stroke-width: 1.7;
  stroke-linejoin: round;
  stroke-linecap: round;
  transition: opacity 0.2s;
}

.mishap { stroke-width: 2.6 }
.dimmed { opacity: 0.16 }
