# The Winnowing Tray

A woven tray, an evening breeze, and a harvest of threshed grain whose pieces each move by themselves. Get all 1,000 kernels into the sack, 100% pure. The tray is drawn cut in half, so you can watch stones work up through the heap.

The harvest is three lots. The first starts in the tray, and the others wait in two baskets. A thin kernel counts as any other, but has a quarter of the weight, so a strong breeze carries it over the rim.

| Lot | Kernels | Coated | Husks | Grit | Stones |
|-|-|-|-|-|-|
| Good wheat | 360 | 40 | 170 | 60 | 5 |
| Sweepings | 180 | 120 | 100 | 150 | 10 |
| Thin grain | 300 | 0 | 200 | 20 | 0 |

| Chore | By hand | Key | What happens |
|-|-|-|-|
| Toss | Flick the tray upward | T | Husks blow away, and kernels fall back |
| Jiggle | Shake it from side to side | J | Stones rise, and grit sifts out through the weave |
| Rub | Take the mitt from the pole, and scrub the heap | R | Coated kernels come apart |
| Pick | Tap a stone that has a ring | P | It's flicked out |
| Scoop | Drag along the ground, lift it over what you don't want, and let go | S | That part of the fan is poured back in |
| Fill | Tap a basket | F | The next lot is poured in, if the tray has at most 100 pieces |
| Bag | Tap the sack | B | The whole tray goes into the sack for good, if it's at least 95% pure |

Each chore has a button too, and a line above the buttons says what to try next. A slider sets the breeze, and shows it as a number and a word. **Count** shows where every piece is, on one screen of an upright phone too, and **Close up**, which is how a phone starts, zooms in on the tray. There, a part of the fan that's out of the picture has a label with an arrow, and pressing that shows the whole floor.

The browser keeps the harvest, so a reload or a later visit carries on where you left off, with no button and no question.

It's written in Stet, whose pages are experimental. It has been tried only in Chromium.

    stet run --watch    # serves it at http://127.0.0.1:8080, with Node 22.15 or later
    stet prove
    stet test --scripts # the page's tests need Chromium
    stet build && SITE=site/tmp/site slow/graphics_reset_in_use.mjs
    stet release        # writes the site to site/dist

## Limits

- Back can show an older harvest, and work there replaces the newer one.
- New harvest doesn't ask in an untouched tab, though it replaces another tab's work.
- A browser that's killed loses recent work: what was done since the grain was last at rest, and up to about two minutes before that.
- Full storage gives no notice. The page comes back to the last harvest that it had room for.
- On a sideways phone, Count may need a swipe.
- On a sideways phone, a notice may cover the tray.
- The keyboard has no keys for choosing a strip of the fan or carrying the tray. It can still finish a harvest, and gather the whole floor.
- The tray can hold the whole harvest at once, but grit is slow to sift out of so deep a heap. With all three lots scooped in together, it takes about a hundred jiggles.

## The rules

The world moves in ticks, 240 to a second, and nothing else moves or changes a piece once it's dealt. The proofs hold for every tick, whatever the hands and the breeze do. These gaps are shared by all the rules:
- It's only tested that the page shows what the proved code works out. Its figures are read back at every frame of a toss, a jiggle and a pour.
- Where a proved line has words in quotes, such as "presses" or "at rest", the proof takes the code's word for what they mean. Only tests check that.
- The proofs are of the source, and don't cover a tick that panics.

**Rubbing a coated kernel yields one kernel and one husk, and nothing else creates or destroys a piece.**
- Proved: at any time, each coat that has gone is one more kernel and one more husk, and the numbers of grit and stones are as they began.
- Proved: no piece is made unless the mitt is held "against the heap". The kernels that are freed then are exactly the coated ones that it "presses" and "wears through". Each loses its coat's weight and thickness, and each new piece is a husk, with a husk's weight and size. Every other piece keeps its kind, weight and size, wherever it is, and the total weight never changes.
- Only tested: how far the mitt reaches, how much rubbing wears a coat through, and that a mitt at rest frees nothing.

**Where each piece lands follows from its own weight, size and motion, and never from its lot.** Once a piece has left its basket, nothing records its lot. Even the drawing and the coach know a thin kernel by its weight.
- Proved: under the same breeze and the same moves of the tray, a piece in the air flies the same whatever its kind, and whatever other pieces there are.
- Proved: under the same moves of the hands, a piece's kind makes no difference to how anything moves, in the tray and the scoop too. The exceptions are that the mitt frees coated kernels, Pick takes stones, and Bag refuses a dirty tray.
- Proved: a piece lands only at ground level, and lies just as it landed until the scoop is down on its strip, which then takes it.
- The compiler checks that a tick asks for no random numbers. Chance only mixes a new harvest.
- Only tested: the law of flight itself. Lighter, larger and harder-thrown pieces drift further, a stronger breeze carries them further, and the fan is graded. A gale carries thin kernels over the rim, and the weave holds them. It's also only tested that jiggling sorts by size whatever the weights, and that everything comes down on the floor and can be poured back.

**A lifted scoop never gains a piece, and drops none until it's let go.** It's down at any height where a press takes it up. Above that it follows the pointer, and once it's put down it gathers from there on.
- Proved: in a tick with the scoop held above the floor, it holds the same pieces before and after. At any height, a piece leaves it only once it's no longer held.
- Only tested: that the scoop follows the pointer, and pours into the tray from wherever it's let go. Generated drags check that it takes the ground that the pointer was down on, and no other. After a fast sweep, it takes a moment to catch up before it lifts.

**Every press of a chore is played once, in order, or answered by a notice, unless a hand or a new harvest has cancelled it.** Up to three chores wait behind the one that's playing, and their buttons say so. A further press is refused. A chore works on what's there when its turn comes. If Pick, Scoop, Fill or Bag has nothing to work on, it says so and the next goes on. Toss, Jiggle and Rub play even on an empty tray. Taking hold of anything drops all that wait, and so does a new harvest. A key that's held down counts as one press, and one that's pressed during a drag waits until that's over.
- Proved: the queue gives chores back once each, in the order that they joined. It refuses one exactly when three are waiting, and is then unchanged.
- Proved: the page asks for a notice when the queue refuses a press, when Pick or Scoop "finds nothing", and when Fill or Bag is refused.
- Only tested: that each press reaches the queue, that what comes out of it is played, what cancels it, and that the notices and the waiting chores are shown.

**The purity shown is an exact count of the tray.**
- Proved: each count is the number of pieces of that kind in the tray, going by a mark on each piece that says where it is. Purity is the bare kernels' share of those, rounded down to 0.1%. It's 100% exactly when the tray has kernels and nothing else.
- Proved: a piece from outside starts to count only when the tray "catches" it, and in that very tick. One that has "gone" over the rim or out of the top stops counting at once. The tray can't move off and leave its heap hanging.
- Proved: a piece stops counting only if it has "gone", is small enough for the weave, or is the stone that's picked.
- Only tested: that the code's idea of "catches" and "gone" fits the tray's shape. onlooker.tests follows every piece by its position, and checks its mark after every tick of tosses, jiggles, picks, rubs, pours into the tray and wild play. It also checks that below the rim, a piece that isn't counted is drawn behind the tray, unless it's a stone that's being flicked out.

**The sack gains exactly what the tray held, and only at 95% or better.** Nothing else enters or leaves it, and its figures are an exact count.
- Proved: Bag begins exactly when the tray has pieces, and at least 95 in 100 of them are bare kernels. No tick begins a pour by itself.
- Proved: when that pour ends, the sack has just the pieces that it had and those that were in the tray, and the tray has none, whatever the breeze did meanwhile.
- Proved: a piece enters the sack at no other time, and once there it never moves or changes. The sack is counted, and its purity reckoned, by the same proved code as the tray's.
- Only tested: that the pour does end.

**Every piece is in exactly one place, even during a pour.** When its turn comes, Fill or Bag waits until nothing is in the air or the scoop, and only then judges the tray. Until then, a hand cancels it. A pour spills nothing and ends within four seconds, and nothing can be taken hold of meanwhile.
- Each piece has one mark that says where it is, so it can't be in two places or in none. The proofs about rubbing cover the whole harvest, pours included.
- Proved: the page judges the tray only when nothing is in the air or the scoop. Beginning a pour changes no piece, and nothing is held during one.
- Proved: Fill begins exactly when a basket has something, and the tray has at most 100 pieces. A basket's pieces are untouched except by its own pour.
- Only tested: the order of the baskets, which notice each refusal gets, that a basket empties into the tray and spills nothing, the four seconds, and that Count's rows add up.

**The verdict shows while all is at rest, the baskets and the tray are empty, and the sack isn't.** It's "Not a kernel lost" for all 1,000 at 100%, which is where following the coach leads.
- Proved: there's a verdict exactly when all is "at rest", the sack has something, and every other piece is on the ground. Its figures are the sack's, and it's perfect exactly when the sack has 1,000 bare kernels and nothing else.
- Only tested: its words, that following the coach gets there, and that it's clear of the panel, the title, the buttons and the fan's labels, in 132 windows from 320 by 568 and 568 by 320 up.

**After a reload, a piece that was at rest is the same piece, lying in the same spot.** The tray's place, the lot, the breeze, any verdict and whether New harvest asks are the same too. No chore is playing or waiting, and nothing is held. Close up and Sound start afresh.
- Proved: the text that's written for a harvest reads back as exactly that harvest, with every piece, the tray, the breeze and whether work has begun. Opening it changes nothing, unless a pour was under way.
- Proved: such a pour is played to its end before the harvest is shown. That changes no piece's kind, and moves none that's on the ground or in the sack. If it was Bag, the sack then has just what it had, and what was in the tray or on its way.
- Only tested: that the page writes the harvest that it's showing and carries on from what it reads, that a heap at rest stays so, that a Fill which is cut into spills nothing, and that damaged text is refused.

**Keeping the harvest never makes a chore stutter.** Writing it takes a frame or two, so that waits until all is at rest, or the page is hidden or left. A chore only writes a few bytes as it's pressed and as it begins, to say which tab is being worked on.
- Proved: as the page animates, it writes the harvest only when it's "idle".
- Only tested: that the kept harvest is untouched while chores play or the tray is held, and is written afterward.

**What's kept is the harvest of the tab that was worked on last, as far as that tab has got. A tab that's only opened, looked at or closed never replaces later work.** Each tab goes on by itself. A chore is work from when it's pressed, however long it waits, unless it's refused. So are taking hold of something, setting the breeze and New harvest. If what's kept can't be read, a new harvest starts, with the notice "The last harvest couldn't be opened." If the browser can't keep anything, the page plays on and says nothing.
- Proved: as the page animates and plays out its chores, it never takes a "turn", which is a place in the order of work. A new turn comes after all those that were read. Of those, a tab is judged the last only if it has a "sure" one that's later than all of the other tabs'.
- Only tested: the rest, which is that work takes a turn and a refusal gives it back, and what's then written and read. Generated steps in three tabs are compared with a plain list of the work, and drawn play in two tabs goes through the page.

**Every piece that should be in the picture is drawn, whenever the browser can draw, and mending the picture never changes, moves or loses one.** After the browser resets its graphics, each canvas is painted again by itself. The drawing only reads the world.
- Only tested: scripts crash Chromium's GPU process, with the tab showing, hidden and in use, and compare every canvas with how it should be.

**With the tray where it starts, no button covers the mitt or takes a touch on it,** in any window from 320 by 568 upright, or 568 by 320 sideways. In a low window that's too narrow for both in one row, the buttons go above the title.
- Only tested: in 132 windows, with Close up on and off.

The gestures, the advice, the labels and the drawing are only tested, including four whole harvests through the page, one of them on a phone. The sound's switch and the heap's loudness are tested, but nobody has listened to it. No rule is left to a check at run time, though some indexes and sums are.

## What the brief left open

- A coated kernel counts against purity until it's rubbed. A piece in the air isn't in the tray, so the tray reads "Empty" at the top of a toss.
- The only way into the tray is down through its mouth. A piece that comes from beside or below it passes by, and isn't counted. Grit stops counting once it has found a gap, which it can from a few layers up, and a stone once it's flicked.
- Grit leaves through the weave and stones by hand, since the wind takes neither.
- A smaller heap needs a stronger breeze, from 3 for a full tray to 8 for a handful. Below that, the coach says to turn it up.
- With thin grain in the tray, the coach names a limit before every toss. That's 4, or what a smaller heap needs if that's more.
- The coach has spilled grain scooped up before a clean tray is bagged, unless the tray has over 400 kernels.
- The baskets and the sack stand upwind, and come to the tray to pour. They're cut away to show how full they are, with a sample of the mix and not every piece.
- The stream from the tray to the sack is led there, and doesn't feel the wind. Count has it under "Air or scoop". A basket lets its pieces go inside the tray's mouth.
- A Fill or Bag that's waiting for everything to come down has its turn, so three more chores can wait behind it. The lot's name changes as its pour begins.
- Only a tap on a basket or the sack presses its button. A drag that starts there scoops, as it would anywhere on the ground.
- The Scoop button takes the patch with the most grain. If none is spilled, it takes the thickest patch of anything.
- When the whole floor is shown, the fan's marks and labels have a strip to themselves, in front of the resting scoop and of anywhere a piece can land.
- A notice is never shown twice. If it's called for while it's showing, its five seconds start again. On an upright phone, notices go in the sky.
- New harvest resets everything, the breeze included, even during a pour. It leaves Sound and Close up as they are. Once work has begun it asks first, unless "Not a kernel lost" is showing.
- A reload in the middle of a chore is like letting go. What was in the air goes on falling, and a loaded scoop pours into the tray, which may then stir the heap. A pour can't be left half done, so it's finished before the page is shown.
- A chore that waits makes its tab the one that's kept. If it's then refused, the tab that was worked on before has its place back, even if it has been closed. One that's dropped by a reload was never refused, so it still counts.
- A tab that opens with grain in the air keeps it once it has come down, unless the tab that was worked on has kept anything since.
- A new harvest is kept from the start, so one that replaces an unreadable harvest brings its notice only once.
- The physics is for watching, and isn't a measurement. Gravity is gentle, pieces in the air don't collide, and the heap is one flat slice. A slice lacks most of a real heap's gaps, so small pieces are helped down past larger ones while it's shaken.

## The code

site/src/rules has the world, with no vars or views. Start at world.stet, whose tick has most of the claims. A second way to move or change a piece would need the same ones. Those that compare two worlds are in fairness.stet, and those about a whole pour are in pouring.stet. site/src/picture draws it, where a picture that's painted once needs `keep_painted` or `is_wiped`, and the files in site/src are the page, whose state is in session.stet. rules/kept.stet turns a harvest into text and back, keeping.stet keeps this tab's, and keeper.stet shares the storage between tabs. The whole World is a saved type, so run `stet accept` after changing any part of it.

The page uses Stet's look, icons, dialog, toasts, shortcuts and data_table. It leaves out tooltips, since each control has its words or an accessible name, and a phone has no hover. It leaves out extra/zoomable, since a drag here moves the tray and mustn't pan the picture. It leaves out storage.slot, which would make every tab take up another's harvest, even in the middle of a chore.
