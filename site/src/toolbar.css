.toolbar {
  display: flex;
  gap: 0.35rem;
}

button {
  border: 1px solid rgb(255 240 220 / 0.16);
  border-radius: 2rem;
  color: var(--cream);
  background: rgb(18 22 42 / 0.5);
  font-size: 0.82rem;
  pointer-events: auto;
}

button:hover {
  background: rgb(18 22 42 / 0.85);
}

button[aria-pressed="true"] {
  border-color: var(--gold);
  color: var(--gold);
}
