@import "stet/look";

@palette { color: #e9b450; gray: warm }

:root {
  --font-heading: "Iowan Old Style", "Palatino Linotype", Palatino, Georgia, serif;
  --radius: 0.7rem;
  --cream: #fbeed3;
  --gold: #f0bd58;
  --faded: #d3bfa3;
  --earth: #1f1613;

  /* The title, the buttons and the verdict stay out of the panel's room, at the right. */
  --panel-width: 15.5rem;
  --panel-margin: 1.5rem;
  --panel-gap: 1rem;
  --panel-room: calc(var(--panel-gap) + var(--panel-width) + var(--panel-margin));
  background: var(--earth);
}

main {
  display: grid;
  grid-template: minmax(14rem, 1fr) auto / minmax(0, 1fr);
  height: 100dvh;
  color: var(--cream);
  background: var(--earth);
}

.scene {
  position: relative;
}

.scene > header {
  position: absolute;
  inset: 1.1rem var(--panel-room) auto 1.5rem;
  display: flex;
  flex-wrap: wrap;
  align-items: center;
  gap: 0.5rem 1.5rem;
  pointer-events: none;
}

h1 {
  margin: 0;
  font-size: 1.9rem;
  font-weight: 500;
}

main > footer {
  display: grid;
  gap: 0.6rem;
  padding: 0.7rem 1rem 0.9rem;
  border-top: 1px solid #4a3526;
}

.toasts {
  --toasts-inset: auto 1rem 11rem auto;
}

/* A notice has no use for its toast's button, or for the key that leads to it. See notices.stet. */
.toast button:empty,
.toast kbd {
  display: none;
}

.kind-kernel { --kind: #f0ab35 }
.kind-coated { --kind: #95ad4a }
.kind-husk { --kind: #efe4bd }
.kind-grit { --kind: #a9b5c4 }
.kind-stone { --kind: #73839c }

dialog.roomy {
  width: min(42rem, 100vw - 1.5rem);
  max-width: none;
}

dialog h2 {
  outline: none;
}

/* The layouts

   Every rule that depends on the window's size is below, and each condition is written once.

   - Roomy is for a desktop or a tablet. It has a tall panel beside the title, and is what the rules
     above and the sheets in src/ describe.
   - Compact is for a phone, either way up. The panel is low and wide, and the words are smaller.
   - Stacked is Compact in a window that's too narrow for the panel to be beside the title, such as
     an upright phone. The panel goes under it.

   The other queries each make room in one spot, as a window gets narrower or lower. The sheets in
   src/ come after this one, so a selector here begins with an ancestor in order to outrank them.
   A new size belongs in the windows of src/layout.tests too. */

/* Seven chores in a row have no room to say what they're for. */
@media (max-width: 1240px), (max-height: 520px) {
  footer .controls { column-gap: 1rem }
  .controls .chores { flex-basis: 22rem; gap: 0.3rem }
  .chores button { gap: 0.4rem }
  .chores small { display: none }
}

/* The toolbar has just its icons. The coach keeps room for a second line, so that the picture
   doesn't jump when the words change. */
@media (max-width: 900px) {
  .toolbar span { display: none }

  .toolbar button {
    width: 2.3rem;
    height: 2.3rem;
    min-height: 0;
    padding: 0;
  }

  footer #coach { min-height: 2lh }
}

/* A chore's word goes under its icon. */
@media (max-width: 820px) {
  .chores button {
    flex-direction: column;
    gap: 0.2rem;
    padding-inline: 0;
    font-size: min(0.9rem, 3.7vw);
  }

  .chores .waiting {
    padding: 0 0.2rem;
    font-size: min(0.7rem, 2.7vw);
  }
}

/* Compact */
@media (max-width: 640px), (max-height: 520px) {
  :root {
    --panel-width: 20rem;
    --panel-margin: 0.6rem;
    --panel-gap: 0.4rem;
  }

  h1 { font-size: 1.3rem }

  .scene > header {
    inset: 0.6rem var(--panel-room) auto 0.6rem;
    gap: 0.3rem 0.6rem;
  }

  .scene .purity {
    top: 0.6rem;
    display: grid;
    grid-template-columns: 1fr 1fr;
    align-items: center;
    gap: 0 0.7rem;
    padding: 0.4rem 0.7rem;
    font-size: 0.75rem;
    line-height: 1.08;
  }

  .purity strong { font-size: 1.8rem }
  .purity .shares { margin: 0.25rem 0 }
  .purity ul { grid-area: 1 / 2 / 3; gap: 0 }
  .purity canvas { width: 17px; height: 13px }
  .purity :is(#lot, #sack) { grid-area: 3 / 1 / 4 / 3; margin-top: 2px }
  .purity #lot { justify-self: start }
  .purity #sack { justify-self: end; padding: 0; border: 0; font-size: inherit }

  .scene #verdict { inset: 10rem 0 auto }
  .scene #verdict p { font-size: 0.85rem }

  main > footer {
    gap: 0.4rem;
    padding: 0.4rem 0.6rem 0.5rem;
  }

  footer #coach { font-size: 0.92rem }
}

/* In a low window the mitt hangs where a second row would be, so the buttons take the first. */
@media (max-width: 1140px) and (max-height: 640px) {
  h1 { font-size: min(1.3rem, 4.4vh) }

  .scene > header {
    flex-wrap: wrap-reverse;
    row-gap: 0.1rem;
  }
}

/* On its side, a phone has the panel beside the title, and little room above the fan's labels. */
@media (min-width: 560px) and (max-height: 520px) {
  .scene #verdict { top: 7rem }
}

/* It has no height to spare for the chores either. */
@media (max-width: 820px) and (max-height: 520px) {
  .chores button { gap: 0; padding-block: 0.1rem }
}

/* Here even the first row would take a touch that's meant for the mitt, so it moves to the edge. */
@media (max-height: 370px) {
  .scene > header { top: 0.1rem }
}

/* The picture never gets lower than 14rem, so the footer shrinks to keep the breeze on screen. */
@media (max-height: 340px) {
  main > footer { gap: 0.2rem; padding-block: 0.1rem }
}

/* Stacked. The picture is taller, since the panel needs sky to lie on. */
@media (max-width: 559px), (max-width: 640px) and (min-height: 521px) {
  main { grid-template-rows: minmax(20rem, 1fr) auto }

  h1 {
    font-size: min(1.3rem, 4.4vw);
    line-height: 1;
  }

  .scene > header {
    right: 0.6rem;
    flex-wrap: nowrap;
    justify-content: space-between;
  }

  .scene .purity {
    inset: 3.4rem var(--panel-margin) auto;
    width: auto;
  }

  .controls .breeze {
    display: flex;
    width: 100%;
    align-items: center;
    gap: 0.8rem;
  }

  .breeze input { flex: 1 }
}

/* On an upright phone, all eight of Count's columns have to fit across. */
@media (max-width: 640px) {
  dialog .ledger { margin-inline: -0.9rem }

  dialog .ledger :is(th, td) {
    min-width: 2.7em;
    padding-inline: 0.2rem;
    font-size: min(0.875rem, 3.4vw);
    white-space: normal;
  }

  dialog .ledger th { font-size: min(0.8rem, 3vw) }
}

/* An upright phone has room for just one notice below the tray, so they go in the sky. */
@media (max-width: 640px) and (orientation: portrait) {
  .toasts { --toasts-inset: 9.7rem 0.6rem auto auto }
}
