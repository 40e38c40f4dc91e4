.controls {
  display: flex;
  flex-wrap: wrap;
  align-items: center;
  justify-content: center;
  gap: 0.5rem 2rem;
}

.chores {
  display: grid;
  flex: 1 1 34rem;
  max-width: 66rem;
  grid-auto-columns: minmax(0, 1fr);
  grid-auto-flow: column;
  gap: 0.5rem;
}

button {
  position: relative;
  height: auto;
  gap: 0.7rem;
  padding: 0.5rem 0.4rem;
  border: 1px solid #6b4f38;
  color: var(--cream);
  background: #33241c;
  font-size: 1rem;
  line-height: 1.2;
  text-align: start;
}

button:hover {
  background: #463226;
}

button.advised {
  border-color: var(--gold);
  box-shadow: 0 0 12px rgb(240 189 88 / 0.3);
}

button.playing {
  border-color: var(--gold);
  background: #5a3d1e;
}

.waiting {
  position: absolute;
  top: -0.45rem;
  left: 50%;
  padding: 0 0.35rem;
  border-radius: 1rem;
  color: var(--earth);
  background: var(--gold);
  font-size: 0.7rem;
  font-weight: 600;
  translate: -50%;
  white-space: nowrap;
}

.controls :global(svg) {
  width: 1.25rem;
  height: 1.25rem;
  color: var(--gold);
}

small {
  display: block;
  color: var(--faded);
  font-size: 0.78rem;
  font-weight: 400;
}

.breeze {
  width: 11rem;
  gap: 0.1rem;
}

.breeze span {
  display: flex;
  align-items: center;
  gap: 0.4rem;
}

/* The number and the word keep their widths, so that the slider doesn't shift as it's dragged. */
.breeze b {
  min-width: 1.4rem;
  margin-left: auto;
  color: var(--gold);
  text-align: end;
}

.breeze small {
  min-width: 2.8rem;
  margin: 0;
}
