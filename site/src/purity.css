section {
  position: absolute;
  inset: 1.1rem var(--panel-margin) auto auto;
  width: var(--panel-width);
  padding: 0.8rem 1rem;
  border: 1px solid rgb(255 240 220 / 0.14);
  border-radius: var(--radius);
  background: rgb(18 22 42 / 0.6);
  font-variant-numeric: lining-nums tabular-nums;
  pointer-events: none;
}

p {
  margin: 0;
  color: var(--faded);
}

strong {
  color: var(--gold);
  font-family: var(--font-heading);
  font-size: 2.6rem;
  font-weight: 500;
  line-height: 1.15;
}

.shares {
  display: flex;
  height: 0.45rem;
  margin: 0.6rem 0;
  overflow: hidden;
  border-radius: 1rem;
  background: rgb(255 255 255 / 0.1);
}

.shares span {
  background: var(--kind);
}

ul {
  display: grid;
  gap: 0.1rem;
  margin: 0;
  padding: 0;
}

li {
  display: flex;
  align-items: center;
  gap: 0.4rem;
  margin: 0;
}

li.gone {
  opacity: 0.6;
}

canvas {
  width: 26px;
  height: 20px;
}

b {
  margin-inline-start: auto;
}

#lot {
  color: var(--cream);
  font-weight: 600;
}

#sack {
  display: flex;
  gap: 0.4rem;
  margin-top: 0.5rem;
  padding-top: 0.5rem;
  border-top: 1px solid rgb(255 240 220 / 0.14);
  font-size: 0.82rem;
  white-space: nowrap;
}

#sack b {
  color: var(--gold);
}
