# Reviews

## 2027-01-08, of ff4ea32

I played the built page in Chromium, in real time, with real tabs, keys and mouse. Both bugs lose kept work, and need two tabs.

### Bugs

**1. Seeing an old tab again throws away the sack, if a chore was waiting in it.**
- Input: in tab A, press Toss and then Jiggle, and at once open the page in a new tab B, which hides A. In B, follow the coach until the first lot is in the sack and the Sweepings are in the tray. Close B, so that the browser shows A. Press nothing there. Let it settle, close it, and open the page again.
- Right: Sweepings, with 400 kernels in the sack. The ticket says that "a reload gives the harvest that was worked on last", and README.md that looking at a tab doesn't count. Every press in B came after the last one in A.
- Seen: Good wheat, 360 kernels in 523 pieces, and an empty sack, with no notice. B's harvest is gone for good, though a reload of B just before had brought it back. README.md does count a chore's beginning as work, but nobody touched this tab.

**2. A tab that was never worked on replaces the work of one that was.**
- Input: in tab A, press Rub. A second later, open the page in a new tab B, and go straight back to A. Let the rub finish. Look at B until it settles, pressing nothing. Go back to A, and reload it.
- Right: A comes back as it was, with 398 kernels in 673 pieces. Only A was ever worked on.
- Seen: 362 kernels in 637 pieces, which is B's tray, so 36 kernels are back in their coats. It happened in 3 runs of 3. In 2 runs without the look at B, A came back right.

### For the owner to decide

I saw each of these. They follow the ticket's letter or a limit in README.md, but each loses work with no warning.
- **Back can show an old harvest, in a single tab.** Toss, go to another site, open the page again by its address, and bag the first lot. Press Back twice, and the page has the first visit's tray and an empty sack. One Jiggle there replaces the kept 400 kernels. Should a page that Back returns to take up the kept harvest?
- **New harvest doesn't ask in an untouched tab, though it replaces another tab's work.** Open two tabs, toss in one and close it, and press New harvest in the other. Should it ask whenever the kept harvest has work in it?
- **A killed browser can lose two minutes of work, where README.md said about one.** On a first visit, I had 400 kernels in the sack after 60 seconds, and killed Chromium at 115. It came back with the untouched tray, and so had lost even a toss that settled at 12 seconds. Hiding the tab first didn't help. Chromium saved to disk at about 6 seconds and next at about 120. Quitting it normally lost nothing. Phones do kill browsers, but I had none to try. Is that loss acceptable?
- **Storage that fills up midway puts the harvest back.** With no room to spare, I bagged the first lot and poured in the Sweepings. After a reload, the sack was right, but the Sweepings were back in their basket. Should the page say when it has stopped keeping up?

### Tried, and found right

- A whole harvest by the coach, to "Not a kernel lost", and a toss, a jiggle, a rub, a carry and a scoop by hand.
- Reloads in the middle of Toss, Jiggle, Rub, Scoop, Fill and Bag, with the scoop held, and after New harvest. Count's totals held, and a floor at rest came back pixel for pixel.
- Storage that's forbidden altogether, and kept text that's empty, cut in half or has a letter changed. Through four chores in a row, the harvest was written once, after the last.
- Keys with the slider focused, as capitals and under a dialog. Count and the breeze's number on an upright phone with 1,000 in the sack, and the number at 844 by 390 and 1280 by 720.
- On the rules alone, 40 harvests of wild play and 18 with the tray along the floor, each then finished by the coach in at most 70 chores. No pour spilled or took over four seconds. Every kernel was bagged, though wild play had bagged one in its coat. A tray with the whole harvest in it came to rest after each chore.

Toss, Jiggle and Rub play on an empty tray with no notice. README.md said that any chore with nothing to work on is proved to give one. The ticket for that rule asked only for the notices "as now", so I took the README to be at fault.

## 2027-01-08, of 9ca548d

I looked where the review above didn't: touch, other window sizes, sound, chores back to back, and a browser that resets its graphics. I played the built page in Chromium, with emulated touch and no real phone. None of these bugs loses work or miscounts. The code hasn't changed, so the two above are still open.

### Bugs

**1. After the browser resets its graphics, the tray and the grain are invisible.**
- Input: start Chromium with `--enable-gpu --use-angle=swiftshader --enable-unsafe-swiftshader --ignore-gpu-blocklist --enable-gpu-rasterization`, so that canvases are on the GPU. Open the page, and send the DevTools command `Browser.crashGpuProcess`. That stands in for a driver's reset, or a phone taking back memory from a hidden browser.
- Right: the picture comes back. The browser restores the canvases, and says so with `contextrestored`.
- Seen: the scenery, the tray, every piece, the mitt, the scoop, the baskets and the sack are gone. Only the pole, the wind, shadows and the stones' rings are drawn, on black. Toss plays unseen, and New harvest clears the sack but leaves the picture blank. A reload or pressing Close up brings it back, but nothing says so. It happened in 2 runs of 2, one with the tab showing and one with it hidden.

**2. On a small sideways phone, a finger on the mitt presses New harvest.**
- Input: on a touch screen of 568 by 320, or 667 by 331, put a finger on the middle of the mitt, at (158, 77) or (146, 78). Drag it to the heap, and scrub.
- Right: the mitt comes off the pole and frees kernels. The coach says to do just that, and the ticket for the whole harvest says that it all has to fit a phone "upright or sideways".
- Seen: the New harvest button lies over the mitt's cuff, and takes a touch on its middle too. All 120 of the Sweepings' coated kernels stayed coated. A tap there asks "Start a new harvest?". Only the mitt's lower end takes a touch reliably. The same drag freed over 70 kernels at each of 14 other sizes, including 640 by 360 and 667 by 375.

**3. On an upright tablet, the verdict is printed over the panel's words.**
- Input: finish a harvest in a window of 744 by 1133, or 641 by 900.
- Right: the verdict and the panel can both be read.
- Seen: at 744, "pure" lies on top of "Sack". At 641, the heading and the figures both run into the rows for husks and grit. The figures reach into the panel at 700 by 800 and 768 by 1024 too, and are clear at 820 by 1180.

### For the owner to decide

- **Count cuts off a digit at 667 by 375.** With 1,000 in the sack, "At the start" reads 84, 16 and 47, for 840, 160 and 470, until the table is swiped sideways. The ticket asks only that it fit an upright phone. Should it fit a sideways one too?
- **A notice covers most of the tray at 568 by 320.** The rule against that was asked only for an upright phone.

### Tried, and found right

- New harvest during Bag, Fill, Scoop and Rub, with a chore waiting, and then a reload. Bag and Fill in Close up with the tray at each end of the floor, cut into by a reload.
- 180 random keys, drags, breezes, resizes and reloads, starting from four stages of a harvest. Count's rows added up, and read the same after a reload. So did a tray of 1,175 pieces.
- Enter held on Toss and on New harvest, keys with Ctrl or Alt, a second finger, and a drag that ends over a button or under a dialog.
- Sound, measured and not listened to. It follows the breeze and a jiggle, and is silent when it's off or the tab is hidden.
- On the rules alone, all 25 pairs of Toss, Jiggle, Rub, Pick and Scoop with no rest between. None spilled grain, though a Toss straight after Pick caught two of the five stones again. The coach finished 216 handfuls of 1 to 16 pieces in under 10 chores each, and got back every thin kernel after 18 gales.
