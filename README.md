# The Winnowing Tray

A woven tray of threshed grain, an evening breeze, and 635 pieces that each move by themselves. Get the tray to 100% pure without losing a kernel. The tray is drawn cut in half, so you can watch stones work up through the heap.

| Chore | By hand | Key | What happens |
|-|-|-|-|
| Toss | Flick the tray upward | T | Husks blow away, and kernels fall back |
| Jiggle | Shake it from side to side | J | Stones rise, and grit sifts out through the weave |
| Rub | Take the mitt from the pole, and scrub the heap | R | Coated kernels come apart |
| Pick | Tap a stone that has a ring | P | It's flicked out |
| Scoop | Drag along the ground, and let go | S | That part of the fan is poured back in |

Each chore has a button too, and a line above the buttons says what to try next. A slider sets the breeze. **Count** shows where every piece is, and **Close up**, which is how a phone starts, zooms in on the tray. Nothing is saved, so a reload gives a new tray.

It's written in Stet, whose pages are experimental. It has been tried only in Chromium.

    stet run --watch    # serves it at http://127.0.0.1:8080, with Node 22.15 or later
    stet prove
    stet test           # the page's tests need Chromium
    stet release        # writes the site to site/dist

## The rules

**Rubbing a coated kernel yields one kernel and one husk, and nothing else creates or destroys a piece.**
- Proved: at any time, each coat that has gone is one more kernel and one more husk, and the numbers of grit and stones are as they began. No piece appears, goes or changes its kind unless the mitt is held. Freeing one kernel changes no other piece's kind, and a split's two halves weigh what the whole did.
- Only tested: that the mitt does free kernels, and only when it moves on the heap.

**Where each piece lands follows from its own weight, size and motion.**
- The code that flies and jostles pieces is never told their kinds, and the compiler checks that a tick asks for no random numbers. Chance only mixes a new tray.
- Proved: in a step of flight, two pieces in the same physical state end in the same state, whatever else is in the air.
- Only tested: that lighter, larger and harder-thrown pieces drift further, that the fan is graded, that jiggling sorts by size whatever the weights, and that everything comes down on the floor and can be scooped back.

**The purity shown is an exact count of the tray.**
- Proved: each count is the number of pieces of that kind that are marked as in the tray. Purity is the bare kernels' share of those, rounded down to 0.1%. It's 100% exactly when the tray has kernels and nothing else.
- Only tested: that once things settle, the pieces marked as in the tray are the ones that lie in it, and that the page prints these figures.

The gestures, the advice, the labels and the drawing are only tested, including one whole game through the page. The sound's switch and the heap's loudness are tested, but nobody has listened to it.

## What the brief left open

- A coated kernel counts against purity until it's rubbed. A piece in the air isn't in the tray, so the tray reads "Empty" at the top of a toss.
- Grit leaves through the weave and stones by hand, since the wind takes neither.
- The Scoop button takes the patch with the most grain. If none is spilled, it takes the thickest patch of anything.
- New tray replaces the whole floor, and asks first if there's work to lose.
- The physics is for watching, and isn't a measurement. Gravity is gentle, pieces in the air don't collide, and the heap is one flat slice. A slice lacks most of a real heap's gaps, so small pieces are helped down past larger ones while it's shaken.

## The code

site/src/rules has the world, with no vars or views. Start at world.stet. site/src/picture draws it, and the files in site/src are the page, whose state is in session.stet.

The page uses Stet's look, icons, dialog, toasts, shortcuts and data_table. It leaves out tooltips, since each control has its words or an accessible name, and a phone has no hover. It leaves out extra/zoomable, since a drag here moves the tray and mustn't pan the picture.
