# Reviews

## 2027-01-09, at c20079c

Two small bugs. None was found in the rolls, par, hints, kept games, rosettes or "Make a market from here".

### Bugs

1. **After a long run of Undo, "Copy a link" can copy a different market from the one on the screen.**
   - Input: open `?build=own-dry-1ooxo-cosoo-o2oox-xoooo-oo3oo`. Make 53 edits on B1, by picking 1, 2, 3, 4 and X in turn and pressing Enter after each. Wait ten seconds or so. Hold Z, at about 30 repeats a second, until Undo runs out, and click "Copy a link to this market" within 0.3 seconds.
   - Right: the link that was opened, since B1 is shown empty again. README.md says that the address "follows each edit".
   - Seen: `?build=own-dry-13oxo-cosoo-o2oox-xoooo-oo3oo`, which has a shopper on B1 and doesn't pass, with the notice "Link copied. It opens this same market." A reload at that moment opens that layout too.
   - It's rare. The address was behind for under half a second, and only after some 50 quick changes. With 45 edits, or a click 0.7 seconds later, it was right. Play went to the right market.
2. **A home-made market's par can need a shopper who has no room to dive, which README.md ruled out.**
   - Input: `?market=own-dry-cooo-2sxo-3xox-oooo`, and roll down, up, down, right.
   - Right, by README.md: "The solution that sets par never needs this."
   - Seen: it passes with a par of 4. That's the only way in four rolls, and its first roll ends in "With no room to dive, that one sat down on the spot."
   - The judge keeps to his three reasons, so the commit after this one limits that sentence to generated markets. Nothing more is needed, unless the owner wants such markets refused.

### For the owner to decide

README.md names each of these gaps. Each was tried, and could let a player down.

- **Make doesn't always give a market to play.** It opens the builder at 10 of the 69 positions along one shortest way through each town, including both of Little Curd's. After right, up in Little Curd, the game is one roll from gold, but with everyone standing the judge says that there's no way. Nothing in the dialog warns of this. It's an open question in README.md.
- **Make is disabled while a shopper is on the scale,** as in Whey Cross after down, right, down, right, up, left, up. The dialog says why. It's the other open question.
- **Back after Make can lose the game, with no notice.** With storage blocked, roll right in Whey Cross, make, and go Back: it's at 0 rolls. So it is if a second tab restarts Whey Cross meanwhile. The ticket says that one Back returns to the game.
- **A reload wipes out a hint at 0 rolls.** In Little Curd, take a hint, open its link again, and roll right, up, left for gold. Rule 7 allows it.
- **A saved list of rosettes that's cut short shows none of them,** though a single bad entry costs only itself. The next win starts a new list, and the old text stays under `runaway-cheese.rosettes.unread`. It took an edit by hand to bring this about.

### What was tried

All of it was on the built page in Chromium, with no real phone or screen reader. The model is a separate one, written for this review and not committed.

- 6,600 random steps of rolls, Undo, Restart, hints, Make, Back, reloads and changes of town, in towns and in daily, fresh and home-made markets. They included 690 makes, 103 wins and a full list of twenty kept markets. After each step, the address, position, par, hint, kept games and rosettes matched the model.
- 300 random layouts of 4 to 8 a side, dry and rainy. Every verdict and mark matched the model.
- The busiest rainy 8 by 8 market that a search found, with 30,712 positions, was judged in 0.4 seconds. Each of 160 mature and vintage markets opened within a third of a second.
- Double clicks and taps on Make at eleven screen sizes, with Hint, Clear, Grow or a roll's button under it, and slow and triple ones at 568 by 320. None changed a kept game or the new layout. Nor did a held Enter do any harm.
- Odd links: the years 0 and 9999, February 30, the largest seed and one more, bad escapes, and repeated or empty parameters. Also a saved list of kept markets that was too long, or had one twice.
