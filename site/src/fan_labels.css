ul {
  position: absolute;
  inset: auto 0 0;
  margin: 0;
  overflow: hidden;
  background: linear-gradient(transparent, var(--earth) 85%);
  list-style: none;
  pointer-events: none;
}

i {
  position: absolute;
  min-width: 4px;
  height: 2px;
  background: var(--kind);
}

span {
  position: absolute;
  bottom: 3px;
  color: color-mix(in srgb, var(--kind) 70%, white);
  font-size: 13px;
  translate: -50%;
  white-space: nowrap;
}
