#coach {
  display: grid;
  min-height: 1lh;
  margin: 0;
  font-family: var(--font-heading);
  font-size: 1.15rem;
  line-height: 1.25;
  place-items: center;
  text-align: center;
}

/* It's below the buttons and beside the panel. It leaves as much room on its left as on its right,
   which centers it, unless that would make it too narrow for its heading. */
#verdict {
  --heading-width: 24rem;
  --spare-room: calc(100% - var(--panel-room) - var(--heading-width));
  position: absolute;
  inset: max(24%, 7rem) var(--panel-room) auto clamp(1.5rem, var(--spare-room), var(--panel-room));
  animation: rise 0.9s ease-out;
  pointer-events: none;
  text-align: center;
  text-shadow: 0 1px 14px rgb(15 15 40 / 0.8);
}

#verdict h2 {
  margin: 0;
  color: #ffd98a;
  font-family: var(--font-heading);
  font-size: clamp(1.8rem, 4vw, 3.2rem);
  font-weight: 500;
}

#verdict p {
  margin: 0.3rem 0 0;
  font-size: 1.05rem;
}

@keyframes rise {
  from { opacity: 0 }
}
