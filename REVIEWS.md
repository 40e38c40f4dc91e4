# Reviews

## 2027-01-08, of ff4ea32

I played the built page in Chromium, in real time, with real tabs, keys and mouse. Both bugs lose kept work, and need two tabs.

### Bugs

**1. Seeing an old tab again throws away the sack, if a chore was waiting in it.**
- Input: in tab A, press Toss and then Jiggle, and at once open the page in a new tab B, which hides A. In B, follow the coach until the first lot is in the sack and the Sweepings are in the tray. Close B, so that the browser shows A. Press nothing there. Let it settle, close it, and open the page again.
- Right: Sweepings, with 400 kernels in the sack. The ticket says that "a reload gives the harvest that was worked on last", and README.md that looking at a tab doesn't count. Every press in B came after the last one in A.
- Seen: Good wheat, 360 kernels in 523 pieces, and an empty sack, with no notice. B's harvest is gone for good, though a reload of B just before had brought it back. README.md does count a chore's beginning as work, but nobody touched this tab.

**2. A tab that was never worked on replaces the work of one that was.**
- Input: in tab A, press Rub. A second later, open the page in a new tab B, and go straight back to A. Let the rub finish. Look at B until it settles, pressing nothing. Go back to A, and reload it.
- Right: A comes back as it was, with 398 kernels in 673 pieces. Only A was ever worked on.
- Seen: 362 kernels in 637 pieces, which is B's tray, so 36 kernels are back in their coats. It happened in 3 runs of 3. In 2 runs without the look at B, A came back right.

### For the owner to decide

I saw each of these. They follow the ticket's letter or a limit in README.md, but each loses work with no warning.
- **Back can show an old harvest, in a single tab.** Toss, go to another site, open the page again by its address, and bag the first lot. Press Back twice, and the page has the first visit's tray and an empty sack. One Jiggle there replaces the kept 400 kernels. Should a page that Back returns to take up the kept harvest?
- **New harvest doesn't ask in an untouched tab, though it replaces another tab's work.** Open two tabs, toss in one and close it, and press New harvest in the other. Should it ask whenever the kept harvest has work in it?
- **A killed browser can lose two minutes of work, where README.md said about one.** On a first visit, I had 400 kernels in the sack after 60 seconds, and killed Chromium at 115. It came back with the untouched tray, and so had lost even a toss that settled at 12 seconds. Hiding the tab first didn't help. Chromium saved to disk at about 6 seconds and next at about 120. Quitting it normally lost nothing. Phones do kill browsers, but I had none to try. Is that loss acceptable?
- **Storage that fills up midway puts the harvest back.** With no room to spare, I bagged the first lot and poured in the Sweepings. After a reload, the sack was right, but the Sweepings were back in their basket. Should the page say when it has stopped keeping up?

### Tried, and found right

- A whole harvest by the coach, to "Not a kernel lost", and a toss, a jiggle, a rub, a carry and a scoop by hand.
- Reloads in the middle of Toss, Jiggle, Rub, Scoop, Fill and Bag, with the scoop held, and after New harvest. Count's totals held, and a floor at rest came back pixel for pixel.
- Storage that's forbidden altogether, and kept text that's empty, cut in half or has a letter changed. Through four chores in a row, the harvest was written once, after the last.
- Keys with the slider focused, as capitals and under a dialog. Count and the breeze's number on an upright phone with 1,000 in the sack, and the number at 844 by 390 and 1280 by 720.
- On the rules alone, 40 harvests of wild play and 18 with the tray along the floor, each then finished by the coach in at most 70 chores. No pour spilled or took over four seconds. Every kernel was bagged, though wild play had bagged one in its coat. A tray with the whole harvest in it came to rest after each chore.

Toss, Jiggle and Rub play on an empty tray with no notice. README.md said that any chore with nothing to work on is proved to give one. The ticket for that rule asked only for the notices "as now", so I took the README to be at fault.
