#coach {
  display: grid;
  min-height: 1lh;
  margin: 0;
  font-family: var(--font-heading);
  font-size: 1.15rem;
  line-height: 1.25;
  place-items: center;
  text-align: center;
}

/* It's below the buttons and beside the panel, and in the middle of a window that has room. */
#verdict {
  position: absolute;
  inset: max(24%, 7rem) 18rem auto clamp(1.5rem, 100% - 42rem, 18rem);
  animation: rise 0.9s ease-out;
  pointer-events: none;
  text-align: center;
  text-shadow: 0 1px 14px rgb(15 15 40 / 0.8);
}

#verdict h2 {
  margin: 0;
  color: #ffd98a;
  font-family: var(--font-heading);
  font-size: clamp(1.8rem, 4vw, 3.2rem);
  font-weight: 500;
}

#verdict p {
  margin: 0.3rem 0 0;
  font-size: 1.05rem;
}

@keyframes rise {
  from { opacity: 0 }
}

/* Room is kept for a second line, so that the picture doesn't jump when the words change. */
@media (max-width: 900px) {
  #coach { min-height: 2lh }
}

@media (max-width: 640px), (max-height: 520px) {
  #coach { font-size: 0.92rem }
  #verdict { inset: 10rem 0 auto }
  #verdict p { font-size: 0.85rem }
}

/* On its side, a phone has the purity beside the title, and little room above the fan's labels. */
@media (min-width: 560px) and (max-height: 520px) {
  #verdict { top: 7rem }
}
