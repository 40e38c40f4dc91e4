@import "stet/look";

@palette { color: #e9b450; gray: warm }

:root {
  --font-heading: "Iowan Old Style", "Palatino Linotype", Palatino, Georgia, serif;
  --radius: 0.7rem;
  --cream: #fbeed3;
  --gold: #f0bd58;
  --faded: #d3bfa3;
  --earth: #1f1613;
  background: var(--earth);
}

main {
  display: grid;
  grid-template: minmax(14rem, 1fr) auto / minmax(0, 1fr);
  height: 100dvh;
  color: var(--cream);
  background: var(--earth);
}

.scene {
  position: relative;
}

.scene > header {
  position: absolute;
  inset: 1.1rem 18rem auto 1.5rem;
  display: flex;
  flex-wrap: wrap;
  align-items: center;
  gap: 0.5rem 1.5rem;
  pointer-events: none;
}

h1 {
  margin: 0;
  font-size: 1.9rem;
  font-weight: 500;
}

main > footer {
  display: grid;
  gap: 0.6rem;
  padding: 0.7rem 1rem 0.9rem;
  border-top: 1px solid #4a3526;
}

.toasts {
  --toasts-inset: auto 1rem 11rem auto;
}

/* A notice has no use for its toast's button, or for the key that leads to it. See notices.stet. */
.toast button:empty,
.toast kbd {
  display: none;
}

.kind-kernel { --kind: #f0ab35 }
.kind-coated { --kind: #95ad4a }
.kind-husk { --kind: #efe4bd }
.kind-grit { --kind: #a9b5c4 }
.kind-stone { --kind: #73839c }

dialog.roomy {
  width: min(42rem, 100vw - 1.5rem);
  max-width: none;
}

dialog h2 {
  outline: none;
}

@media (max-width: 640px), (max-height: 520px) {
  h1 { font-size: 1.3rem }

  .scene > header {
    inset: 0.6rem 21rem auto 0.6rem;
    gap: 0.3rem 0.6rem;
  }

  main > footer {
    gap: 0.4rem;
    padding: 0.4rem 0.6rem 0.5rem;
  }
}

/* In a low window the mitt hangs where a second row would be, so the buttons take the first. */
@media (max-width: 1140px) and (max-height: 640px) {
  h1 { font-size: min(1.3rem, 4.4vh) }

  .scene > header {
    flex-wrap: wrap-reverse;
    row-gap: 0.1rem;
  }
}

@media (max-height: 370px) {
  .scene > header { top: 0.1rem }
}

@media (max-height: 340px) {
  main > footer { gap: 0.2rem; padding-block: 0.1rem }
}

/* Here the purity goes under the title, as in purity.css, and needs sky to lie on. */
@media (max-width: 559px), (max-width: 640px) and (min-height: 521px) {
  main { grid-template-rows: minmax(20rem, 1fr) auto }

  h1 {
    font-size: min(1.3rem, 4.4vw);
    line-height: 1;
  }

  .scene > header {
    right: 0.6rem;
    flex-wrap: nowrap;
    justify-content: space-between;
  }
}

/* An upright phone has room for just one notice below the tray, so they go in the sky. */
@media (max-width: 640px) and (orientation: portrait) {
  .toasts { --toasts-inset: 9.7rem 0.6rem auto auto }
}
