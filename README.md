# The Winnowing Tray

This is a web page for anyone who's curious about old harvest work. You clean threshed grain with a woven tray and an evening breeze, and every piece moves by itself. The tray is drawn cut in half, so you can watch stones work up through the heap. The aim is to get all 1,000 kernels into the sack, 100% pure.

## Bag your first lot

You need Stet, and Node 22.15 or later. Run this in the project's folder, and then open http://127.0.0.1:8080.

    stet run --watch

1. The panel names the first lot, **Good wheat**. It reads **56.6% pure**, with **360 kernels in 635 pieces**. If the browser has kept an earlier harvest, press **New harvest** first.
2. Press **Toss**, which is lit, and watch the husks blow away. When the grain has settled, the coach's line above the buttons says what to try next, and lights that button.
3. Keep pressing whichever button is lit, until it's **Bag**. Each harvest is mixed afresh, so the number of presses varies. The panel now reads **100.0% pure**, with **400 kernels in 400 pieces**, since 40 more have been rubbed out of their coats. On the ground lie **5 stones**, **60 grit** and **210 husks**.
4. Press **Bag**. The sack reads **400 kernels, 100.0% pure**.

Then **Fill** pours in the next lot. If you go on following the coach, about the breeze too, you won't lose a kernel.

## How to play

The first lot starts in the tray, and the others wait in two baskets. A thin kernel counts as any other, but has a quarter of the weight, so a strong breeze carries it over the rim.

| Lot | Kernels | Coated | Husks | Grit | Stones |
|-|-|-|-|-|-|
| Good wheat | 360 | 40 | 170 | 60 | 5 |
| Sweepings | 180 | 120 | 100 | 150 | 10 |
| Thin grain | 300 | 0 | 200 | 20 | 0 |

You can do each chore by hand, by its key or by its button. The wind takes neither grit nor stones, so you'll need more than Toss.

| Chore | By hand | Key | What happens |
|-|-|-|-|
| Toss | Flick the tray upward. | T | Husks blow away, and kernels fall back. |
| Jiggle | Shake it from side to side. | J | Stones rise, and grit sifts out through the weave. |
| Rub | Scrub the heap with the mitt from the pole. | R | Coated kernels come apart. |
| Pick | Tap a stone that has a ring. | P | It's flicked out. |
| Scoop | Drag along the ground, even from a basket or the sack, and let go. | S | That part of the fan is poured back in. The button takes the patch with the most grain, or else the thickest. |
| Fill | Tap a basket. | F | The next lot is poured in. |
| Bag | Tap the sack. | B | The whole tray goes into the sack. |

**The breeze** has a slider, which shows a number and a word. A smaller heap needs more of it, from 3 for a full tray to 8 for a handful, and below that the coach says to turn it up. With thin grain, the coach names a limit before every toss, which is 4, or what the heap needs if that's more. It also has you scoop up spilled grain before you bag a clean tray, unless that has over 400 kernels.

**Count** shows where every piece is, and fits on one screen of an upright phone.

**Close up** zooms in on the tray, and is how a phone starts. A part of the fan that's out of the picture gets a label with an arrow, and pressing that shows the whole floor.

**New harvest** resets everything but Sound and Close up, even during a pour. It asks first once a chore has begun or you've taken hold of anything, unless "Not a kernel lost" is showing.

## The rules, and what's proved

The world moves in ticks, 240 to a second, and nothing else moves or changes a piece once it's dealt. What's proved holds for every tick, whatever the hands and the breeze do. What's only tested has been tried on examples. The proofs have three gaps in common:

- It's only tested that the page shows what the proved code works out.
- Where a proved sentence has words in quotes, such as "presses", the proof takes the code's word for what they mean.
- The proofs are of the source, and don't cover a tick that panics. No rule is left to a check at run time, though some indexes and sums are.

### 1. Rubbing a coated kernel yields one kernel and one husk, and nothing else creates or destroys a piece

- It's proved that each coat that has gone is one more kernel and one more husk, and that the numbers of grit and stones never change.
- It's proved that the kernels which are freed are exactly the coated ones that the mitt "presses" and "wears through", while it's held "against the heap". Each loses its coat's weight and thickness, and each new piece is a husk, with a husk's weight and size. Every other piece keeps its kind, weight and size, and the total weight never changes.
- It's only tested how far the mitt reaches, how much rubbing wears a coat through, and that a mitt at rest frees nothing.

### 2. Where a piece lands follows from its own weight, size and motion

Once a piece has left its basket, nothing records its lot. Even the drawing and the coach know a thin kernel by its weight.

- It's proved that, under the same breeze and the same moves of the tray, a piece in the air flies the same whatever its kind, and whatever other pieces there are.
- It's proved that kinds make no difference to how anything moves in the tray or the scoop either, except that the mitt frees coated kernels, Pick takes stones, and Bag refuses a dirty tray.
- It's proved that a piece lands only at ground level, and lies just as it landed until the scoop is down on its strip, which then takes it.
- The compiler checks that a tick asks for no random numbers. Chance only mixes a new harvest.
- The law of flight itself is only tested: lighter, larger and harder-thrown pieces drift further, as all do in a stronger breeze, so the fan is graded. It's also only tested that jiggling sorts by size whatever the weights, that the weave holds thin kernels, and that everything comes down on the floor and can be poured back.

### 3. A lifted scoop gains no piece, and drops none

The scoop is down at any height where a press takes it up. Above that it follows the pointer, so you can lift it over what you don't want, and gather again from where you put it down. After a fast sweep, it takes a moment to catch up before it lifts.

- It's proved that a scoop that's held above the floor has the same pieces after a tick as before. At any height, a piece leaves it only once it's let go.
- It's only tested that it follows the pointer, takes just the ground that the pointer was down on, and pours into the tray from wherever it's let go.

### 4. The purity shown is an exact count of the tray

A coated kernel counts against purity until it's rubbed. A piece in the air isn't in the tray, which reads "Empty" at the top of a toss. The only way in is down through the tray's mouth. Grit stops counting once it has found a gap, which it can from a few layers up, and a stone once it's flicked.

- It's proved that each count is the number of pieces of that kind that are marked as in the tray. Purity is the bare kernels' share of those, rounded down to 0.1%, and is 100% exactly when the tray has kernels and nothing else.
- It's proved that a piece from outside starts to count only when the tray "catches" it, and in that very tick. One that has "gone" over the rim or out of the top stops counting at once, and no other does unless it fits the weave or is the stone that's picked. The tray can't move off and leave its heap hanging.
- It's only tested that "catches" and "gone" fit the tray's shape, and that below the rim, a piece that isn't counted is drawn behind the tray, unless it's a stone that's being flicked out.

### 5. The sack gains exactly what the tray held, for good, and only at 95% or better

- It's proved that Bag begins exactly when the tray has pieces, and at least 95 in 100 of them are bare kernels. No tick begins a pour by itself.
- It's proved that when that pour ends, the sack has just the pieces that it had and those that were in the tray, and the tray has none, whatever the breeze did meanwhile.
- It's proved that a piece enters the sack at no other time, and once there never moves or changes. The sack's figures come from the same proved code as the tray's.

### 6. Every piece is in exactly one place, even during a pour

Each piece has one mark that says where it is, so it can't be in two places or in none. The baskets and the sack stand upwind, and come to the tray to pour. A basket lets its pieces go inside the tray's mouth, and the lot's name changes as that pour begins. The stream into the sack doesn't feel the wind, and Count has it under "Air or scoop".

- It's proved that Fill and Bag judge the tray only when nothing is in the air or the scoop. Beginning a pour changes no piece, and nothing is held during one.
- It's proved that Fill begins exactly when a basket has something, and the tray has at most 100 pieces. A basket's pieces are untouched except by its own pour.
- It's only tested that the baskets come in order, that a basket spills nothing, that either pour ends within four seconds, and that Count's rows add up.

### 7. Every press of a chore is played once and in order, or answered by a notice

Up to three chores wait behind the one whose turn it is, and their buttons say so. A further press is refused. A key that's held down counts as one press, and one that's pressed during a drag waits until that's over. Fill and Bag hold their turn until everything has come down. Taking hold of anything cancels the chores, unless a pour has begun, and a new harvest always does.

A chore works on what's there when its turn comes. If Pick, Scoop, Fill or Bag has nothing to work on, it says so and the next goes on, but Toss, Jiggle and Rub play even on an empty tray. A notice that's called for while it's showing isn't doubled, but starts its five seconds again.

- It's proved that the queue gives chores back once each, in the order that they joined. It refuses one exactly when three are waiting, and is then unchanged.
- It's proved that the page asks for a notice when the queue refuses a press, when Pick or Scoop "finds nothing", and when Fill or Bag is refused.
- It's only tested that each press reaches the queue and is then played, what cancels it, which notice each refusal gets, and that notices and waiting chores are shown.

### 8. The verdict shows while all is at rest, the baskets and the tray are empty, and the sack isn't

It's "Not a kernel lost" for all 1,000 at 100%, and otherwise "The harvest is in".

- It's proved that there's a verdict exactly when all is "at rest", the sack has something, and every other piece is on the ground. Its figures are the sack's, and it's perfect exactly when the sack has 1,000 bare kernels and nothing else.
- Its words are only tested, and so is that following the coach gets there.

### 9. A reload or a later visit carries on where you left off

The browser keeps each harvest from its start, with no button and no question. A piece that was at rest comes back in the same spot, and so do the tray, the lot, the breeze, any verdict and whether New harvest asks. Close up and Sound start afresh.

A reload is like letting go, so no chore is playing or waiting afterward. What was in the air goes on falling, and a loaded scoop pours into the tray, which may stir the heap. A pour is played to its end before the page is shown.

So that no chore stutters, the harvest is written only once all is at rest, or the page is hidden or left. If what's kept can't be read, a new harvest replaces it, with the notice "The last harvest couldn't be opened."

- It's proved that the text that's written for a harvest reads back as exactly that harvest, and that opening it changes nothing unless a pour was under way.
- It's proved that finishing such a pour changes no piece's kind, and moves none that's on the ground or in the sack. If it was Bag, the sack then has just what it had, and what was in the tray or on its way.
- It's proved that as the page animates, it writes the harvest only when it's "idle".
- It's only tested that the page writes the harvest that it's showing, leaves it alone while chores play or the tray is held, and carries on from what it reads. The same goes for a heap at rest staying so, a Fill that's cut into spilling nothing, and damaged text being refused.

### 10. What's kept is the harvest of the tab that was worked on last

Each tab goes on by itself, and the one that was worked on last is kept as far as it has got. *Work* is taking hold of something, setting the breeze, New harvest, or pressing a chore. A chore counts from its press, however long it waits, and even if a reload drops it. If it's refused, the tab that was worked on before has its place back, even if that has been closed.

A tab that's only opened, looked at or closed never replaces later work. If it opens with grain in the air, it keeps that once it has come down, unless the tab that was worked on has kept anything since.

- It's proved that as the page animates and plays out its chores, it never adds to the log of work. A new entry comes after all those that were read. Of those, a tab is judged the last only if it has a "sure" one that's later than all of the other tabs'.
- The rest is only tested, which is that work is logged, that a refusal withdraws it, and what's then written and read.

### 11. The picture can be seen and reached

Every piece that should be in the picture is drawn whenever the browser can draw, and drawing never changes one. After the browser resets its graphics, each canvas is painted again by itself.

With the tray where it starts, no button covers the mitt or takes a touch on it, in any window from 320 by 568 upright, or 568 by 320 sideways. In a low, narrow one, the buttons go above the title. The verdict stays clear of the panel, the title, the buttons and the fan's labels. When the whole floor is shown, the fan's marks and labels have a strip to themselves, in front of the resting scoop and of anywhere a piece can land. On an upright phone, notices go in the sky.

All of this is only tested, as are the gestures, the coach's advice and the labels. So are the sound's switch and the heap's loudness, though nobody has listened to it.

## Limits

- Stet's pages are experimental, and this one has been tried only in Chromium.
- The physics is for watching, and isn't a measurement. Gravity is gentle, pieces in the air don't collide, and the heap is one flat slice, in which small pieces are helped down past larger ones while it's shaken.
- The baskets and the sack are cut away to show how full they are, with a sample of the mix and not every piece.
- The tray can hold the whole harvest at once, but grit then takes about a hundred jiggles to sift out.
- The keyboard can't choose a strip of the fan or carry the tray. It can still finish a harvest, and gather the whole floor.
- On a sideways phone, Count may need a swipe, and a notice may cover the tray.
- Back can show an older harvest, and work there replaces the newer one.
- New harvest doesn't ask in an untouched tab, though it replaces another tab's work.
- A browser that's killed loses what was done since the grain was last at rest, and up to about two minutes before that.
- If storage is full or forbidden, the page plays on with no notice, and comes back to the last harvest that it could keep.

## Working on the code

The first command below proves the claims. The second runs the tests, which need Chromium and take ten minutes or more. The third runs a slower test of graphics resets, which the second leaves out. The last writes the finished site to site/dist.

    stet prove
    stet test --scripts
    stet build && SITE=site/tmp/site slow/graphics_reset_in_use.mjs
    stet release

- **The world** is in site/src/rules, which has no vars or views. Start at world.stet, whose tick has the claims for rules 1 to 6. A second way to move or change a piece would need the same ones. Those that compare two worlds are in fairness.stet, and those about a whole pour are in pouring.stet.
- **The page** is in site/src, and its state is in session.stet. frames.stet moves it on, pointer.stet follows the mouse or a finger, and stage.stet has the canvases. The layouts are at the end of site/style.css.
- **The drawing** is in site/src/picture. Anything that's painted only once needs `keep_painted` or `is_wiped`.
- **Keeping** starts at keeping.stet, which the session tells what has happened. rules/snapshot.stet turns a harvest into text and back, rules/work.stet says which tab was last, and shared_storage.stet explains the keys. The whole World is a saved type, so run `stet accept` after changing any part of it.
- **The tests** lie with their subjects. The page's share the helpers in visiting.tests, and the world's share those in rules/playing.tests.

The page uses Stet's look, icons, dialog, toasts, shortcuts and data_table. It leaves out tooltips, since each control has its words or an accessible name, and a phone has no hover. It leaves out extra/zoomable, since a drag here moves the tray and mustn't pan the picture. It leaves out storage.slot, which would make every tab take up another's harvest, even in the middle of a chore.
