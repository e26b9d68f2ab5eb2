# Reviews

## 2027-01-09, at 1286e81

Three bugs, found by looking where the review below didn't. The first loses rolls and a hint. The code is the same as in that review, so its first bug and its five gaps still stand.

### Bugs

1. **Back can bring up an earlier position, and the next roll then overwrites the kept game and its hint.**
   - Input, all in one tab: open `?market=curd`, and roll right. Open the site's bare address, as a bookmark would, which comes to Little Curd at 1 roll. Roll up, take a hint, and press Back.
   - Right: 2 rolls with the hint counting, so that a roll left wins bronze. README.md says "However you come back, you get the same position and count of rolls", and "A hint is kept with its game".
   - Seen: 1 roll, no hint, and no notice. Rolling up replaces the kept game with one that has no hint, and left then wins and saves gold. A reload straight after Back gives the right game, and bronze.
   - Rolls are lost too. Roll down in `?market=whey`, open `?market=curd` from the address bar, click town 2, and roll right and up. Two Backs show Whey Cross at 1 roll, and a roll right leaves the kept game at 2 rolls, where it had 3.
   - A won market also comes back won, though README.md says that it opens at its start: win `?market=whey`, open `?market=curd` from the address bar, and go Back.
   - Each time, the tab had loaded a second page, and Back returned to the first. Back between markets that were reached by the page's own buttons was right.
2. **A pinch rolls the cheese if one of its fingers is off the market.**
   - Input: open `?market=whey` on a touch screen of 360 by 640. Put one finger on the market at (180, 380), and one on the judge's panel at (180, 470). Spread them 60 pixels each, up and down, and lift both.
   - Right: 0 rolls. README.md says "A gesture with two fingers never rolls."
   - Seen: the cheese rolls up, and the page doesn't zoom. At 390 by 844 it was the same, whichever finger landed first, and the roll was kept. With both fingers on the market, nothing rolled. Undo takes it back.
3. **A swipe that's brought back rolls the opposite way, if a key was pressed meanwhile.**
   - Input: in `?market=whey`, press the mouse in the middle of the market, and drag 100 pixels down. Press H or Z, drag back to where you began, and let go.
   - Right: 0 rolls, as it is without the key. README.md says that a swipe "does nothing if it's brought back".
   - Seen: the cheese rolls up, and the roll is kept. It's rare, and Undo takes it back.

### For the owner to decide

- **With storage full, a win's notice covers a phone's buttons.** At 360 by 640, win Little Curd. "Your changes couldn't be saved on this device" lies over Play again and half of Next town. It was still there after twelve seconds, and it stays over the next town's buttons until it's dismissed. It's true, since the rosette wasn't saved, but README.md doesn't mention it.

### What was tried

All of it was on the built page in Chromium, with touch emulated, and no real phone or screen reader. Nothing else was wrong.

- 1,844 random rolls in 37 markets, 53 of them stopped by a shopper with no room to dive. Each preview's landing, ghosts and counts, the position after it, and the judge's words matched a separate model. So did the 109 dead ends that he called unasked.
- 360 hints along random ways through six busy markets, each answered within 0.3 seconds. He was stumped 15 times, all in The Grand Fair after six or more random rolls.
- The market of the day for the next 730 days, and 200 mild markets. Each opened with its par within 0.2 seconds. The day was also right in four time zones, from 11 hours behind UTC to 14 ahead.
- A game of 3,000 rolls, then 1,200 Undos and a reload.
- Double clicks and taps on Next town, Play again and Edit this market at nine screen sizes, with Restart, Hint or Clear coming up under them. Also quick taps on Undo and Grow, which all counted.
- Keys and the focus after a win, behind a dialog, with Caps Lock, and when Undo cuts off the builder's square. Also Back with a dialog open.
- The site in a folder, links with extra parameters, going offline after it loads, dark mode, forced colors, and the builder in windows down to 320 by 256.

## 2027-01-09, at c20079c

Two small bugs. None was found in the rolls, par, hints, kept games, rosettes or "Make a market from here".

### Bugs

1. **After a long run of Undo, "Copy a link" can copy a different market from the one on the screen.**
   - Input: open `?build=own-dry-1ooxo-cosoo-o2oox-xoooo-oo3oo`. Make 53 edits on B1, by picking 1, 2, 3, 4 and X in turn and pressing Enter after each. Wait ten seconds or so. Hold Z, at about 30 repeats a second, until Undo runs out, and click "Copy a link to this market" within 0.3 seconds.
   - Right: the link that was opened, since B1 is shown empty again. README.md says that the address "follows each edit".
   - Seen: `?build=own-dry-13oxo-cosoo-o2oox-xoooo-oo3oo`, which has a shopper on B1 and doesn't pass, with the notice "Link copied. It opens this same market." A reload at that moment opens that layout too.
   - It's rare. The address was behind for under half a second, and only after some 50 quick changes. With 45 edits, or a click 0.7 seconds later, it was right. Play went to the right market.
2. **A home-made market's par can need a shopper who has no room to dive, which README.md ruled out.**
   - Input: `?market=own-dry-cooo-2sxo-3xox-oooo`, and roll down, up, down, right.
   - Right, by README.md: "The solution that sets par never needs this."
   - Seen: it passes with a par of 4. That's the only way in four rolls, and its first roll ends in "With no room to dive, that one sat down on the spot."
   - The judge keeps to his three reasons, so the commit after this one limits that sentence to generated markets. Nothing more is needed, unless the owner wants such markets refused.

### For the owner to decide

README.md names each of these gaps. Each was tried, and could let a player down.

- **Make doesn't always give a market to play.** It opens the builder at 10 of the 69 positions along one shortest way through each town, including both of Little Curd's. After right, up in Little Curd, the game is one roll from gold, but with everyone standing the judge says that there's no way. Nothing in the dialog warns of this. It's an open question in README.md.
- **Make is disabled while a shopper is on the scale,** as in Whey Cross after down, right, down, right, up, left, up. The dialog says why. It's the other open question.
- **Back after Make can lose the game, with no notice.** With storage blocked, roll right in Whey Cross, make, and go Back: it's at 0 rolls. So it is if a second tab restarts Whey Cross meanwhile. The ticket says that one Back returns to the game.
- **A reload wipes out a hint at 0 rolls.** In Little Curd, take a hint, open its link again, and roll right, up, left for gold. Rule 7 allows it.
- **A saved list of rosettes that's cut short shows none of them,** though a single bad entry costs only itself. The next win starts a new list, and the old text stays under `runaway-cheese.rosettes.unread`. It took an edit by hand to bring this about.

### What was tried

All of it was on the built page in Chromium, with no real phone or screen reader. The model is a separate one, written for this review and not committed.

- 6,600 random steps of rolls, Undo, Restart, hints, Make, Back, reloads and changes of town, in towns and in daily, fresh and home-made markets. They included 690 makes, 103 wins and a full list of twenty kept markets. After each step, the address, position, par, hint, kept games and rosettes matched the model.
- 300 random layouts of 4 to 8 a side, dry and rainy. Every verdict and mark matched the model.
- The busiest rainy 8 by 8 market that a search found, with 30,712 positions, was judged in 0.4 seconds. Each of 160 mature and vintage markets opened within a third of a second.
- Double clicks and taps on Make at eleven screen sizes, with Hint, Clear, Grow or a roll's button under it, and slow and triple ones at 568 by 320. None changed a kept game or the new layout. Nor did a held Enter do any harm.
- Odd links: the years 0 and 9999, February 30, the largest seed and one more, bad escapes, and repeated or empty parameters. Also a saved list of kept markets that was too long, or had one twice.
