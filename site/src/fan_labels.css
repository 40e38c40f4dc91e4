ul {
  position: absolute;
  inset: auto 0 0;
  margin: 0;
  overflow: hidden;
  background: linear-gradient(transparent, var(--earth) 85%);
  list-style: none;
  outline: none;
  pointer-events: none;
}

i {
  position: absolute;
  min-width: 4px;
  height: 2px;
  background: var(--kind);
}

span {
  position: absolute;
  bottom: 3px;
  color: color-mix(in srgb, var(--kind) 70%, white);
  font-size: 13px;
  translate: -50%;
  white-space: nowrap;
}

/* It lies over any mark that runs under it, and takes two lines if the labels are crowded. */
span:has(button) {
  z-index: 1;
}

button {
  display: block;
  height: auto;
  min-height: 30px;
  padding: 2px;
  border: 1px solid var(--kind);
  border-radius: 15px;
  color: inherit;
  background: #33241c;
  font: inherit;
  line-height: 1.1;
  outline-offset: -3px;
  pointer-events: auto;
  white-space: normal;
}

button:hover {
  background: #463226;
}
