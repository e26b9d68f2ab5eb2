# The Runaway Cheese

A sliding puzzle in a web page. Roll a giant cheese through a market, and bring it to rest on the judge's scale. Shoppers dive out of its way and sit down, and for two rolls they're the obstacles that you stop it with.

    stet run --watch    # serves it at http://127.0.0.1:8080
    stet test           # some of the page tests need Chromium
    stet test --scripts # adds test/, which needs Chromium and node
    stet prove
    stet release        # writes the site to site/dist, which works in any folder

It's written in Stet, whose pages are experimental. It has only been tried in Chromium.

## How to play

Roll with the arrow keys, the buttons or a swipe, or click along the cheese's row or column. To see what a roll would do, point there, hold the swipe, or press Shift and an arrow. Z undoes, R restarts and H asks for a hint.

A press that never strays 24 pixels across or down is a click on the square where it began. One that does is a swipe, and does nothing if it's brought back. In a game, Z, R, H or an arrow, with or without Shift, calls off any press that's under way, and letting go then does nothing. With Shift, that's all that Z, R and H do. A click on the market makes no roll within half a second and 24 pixels of the click before it, even if that one made none, or within half a second of closing a dialog. A gesture with two fingers never rolls, wherever on the page the other finger is.

There's a tour of twelve towns, a market of the day, and fresh markets at three levels. The page generates and solves each one from a seed, and its address is a link to that same market. You can also build your own. Par is the fewest rolls that will do. It wins a gold rosette, a longer way wins silver, and a win after a hint is bronze. The browser keeps your best rosettes. If a saved one can't be read, the rest are still shown and kept.

If storage is full or blocked, the judge says with a win that its rosette couldn't be saved, unless one as good is saved already. His words go when the won game does. No failed save brings a notice, which would cover a phone's buttons, so a choice of sound that can't be saved just lasts until a reload.

The browser also keeps the half-played games of the twenty markets in which you last rolled. However you come back, you get the same position and count of rolls, and Undo goes back roll by roll to the start.

- After Back or Forward, a market shows just the game that a reload would. Switching tabs or apps moves no open game.
- Only a roll moves a market up among the twenty, and not a visit, Undo, Restart or a hint. A market that you've since won or restarted is still one of them.
- A market that you left won, or at its start, opens at its start. So Undo can only take back a Restart until you leave.
- If two tabs play one market, the later change is kept, and neither tab's open game moves. A change is a roll, an Undo or Restart that does something, or the hint that starts to count.
- A kept game that can't be read, or that the rules don't allow, is dropped alone.
- With storage full or blocked you can still play. A game that couldn't be saved opens at its start, and never at an earlier position. There's no notice of that, since it would cover a phone's buttons at each roll.

A hint is kept with its game, and the page says by the count of rolls that it counts. It outlasts Undo, Restart and Play again, but doesn't change a win that came before it. A market that opens at its start has no hint against it. Only a hint that names a roll counts, and not word of a dead end or that the judge is stumped.

On a touch screen from 360 by 640 upright, or from 568 by 320 sideways, the market, the counts, the judge's words and every button for playing show without scrolling. The market is at least 300 pixels upright and 250 sideways, and those buttons at least 40 each way. The towns may need scrolling. At 360 by 640, a badge is at least 14 pixels across in any market.

A seated shopper's countdown is a red clock in a corner of their square. A preview's counts of free squares are green tags on the sides of a diver's square. Nothing in a preview hides either.

## Building a market

"Build a market", in More markets, opens the builder on a copy of the current market's start. A market is square, 4 to 8 a side, and dry or rainy. It has one cheese, one scale, any stalls and up to twelve standing shoppers, and no two things share a square.

- Pick a thing or the eraser, and then a square. That replaces any stall or shopper there. The cheese and the scale move, and can't be erased or covered.
- Grow adds an empty right column and bottom row. Shrink removes them, unless the cheese or the scale is there. Clear removes every stall and shopper.
- A refused edit changes nothing, and the judge says why. Undo takes back edits one by one, until you leave or reload. An edit that changes nothing isn't one of them.
- It all works by mouse, by touch and by keys, and fits the same touch screens as a game. The market is one stop for Tab, where the arrows move and Enter or Space chooses a square. C, S, X, E and 1 to 4 pick a thing, and Z undoes.
- A click on a square does nothing within half a second of closing a dialog, unless you've picked a thing since.
- In the builder, "Build a market" leaves the draft and its Undo as they are. It's disabled while a market is still being set up.

After each edit the judge gives par, or the first of these reasons that applies. He never gives up, editing never waits for him, and nothing that he found for an earlier layout is shown. Play works only once he has given par.

1. With no shoppers at all, the cheese could still stop on the scale.
2. There's no way within twelve rolls.
3. None of the shortest ways is stopped by a shopper who fell in an earlier roll.

While the scale is picked, each free square where it would pass is marked with its par, and so is its own.

A home-made market's link is `?market=own-dry-` or `?market=own-rainy-`, and then its rows from the top, joined by hyphens. A square is `o` for empty, `x` for a stall, `c` for the cheese, `s` for the scale, or a shopper: `1` prefers up or left, `2` up or right, `3` down or left, and `4` down or right. The builder's address has the same code after `?build=`, and follows each edit without adding to Back's history. In a long run of quick edits the address bar may lag, by under a second, and a reload or Back in that time can lose the last of them. "Copy a link" always gives the link of what's on the screen. A well-formed `?market=` link that doesn't pass opens in the builder, with the reason. An ill-formed link of either kind gets a notice, and the tour. An address with both `market` and `build` goes by `market`.

A home-made market plays like any other. Its hint, rosette and kept game belong to its exact layout and weather, so a copy of a town shares none with the town. It counts among the twenty markets whose games are kept. Building never changes a kept game or a rosette. The builder shows your best rosette for its layout, and a win offers "Edit this market".

## Making a market from a game

"Make a market from here", next to "Build a market", goes to the link of a home-made market that starts where your game is now. That's after your last roll, even if the picture hasn't caught up. It works in every kind of market, by mouse, touch and keys.

- Every piece is just where it was, in a market of the same size and weather. Each shopper keeps their badge, and starts standing.
- Making a market changes no kept game and no rosette. The new one has its own par, and takes no rolls, hint or rosette from your game. You get any that are already kept for its layout.
- If it doesn't pass, it opens in the builder with the reason, as its link would.
- One Back returns to the game that you came from, as it's kept. If the new market is the one that you're in, the dialog just closes, and Back's history gains nothing.
- It's disabled at 0 rolls, after a win, while a shopper is on the scale, in the builder, and while a market is being set up.

## The rules

1. The cheese rolls straight until it meets a stall, the wall or a seated shopper. It has to stop on the scale, and not just cross it.
2. A standing shopper in its lane dives to the side with more free squares, and sits down. The badge that they wear settles a tie.
3. A diver bumps along anyone who's in the way.
4. Seated people get up after two more rolls.
5. Nobody leaves the market or shares a square.
6. Every generated solution uses a fallen shopper as a stop. One who sits down on the spot has fallen too, so markets like `?market=mature-dry-3`, which can be won with no other stop, stay.
7. A hint doesn't count for good. A player may come back, and win gold from the start.

SPEC.md leaves these open, so they were decided here:

- Free squares are counted as far as the first stall or wall, and include those beyond other people.
- A dive is one square. In a rainy market, it's a skid that goes as far as there's room.
- Someone who's bumped stays standing or seated, as they were.
- A shopper with no free square on either side sits down on the spot, and stops the cheese. A generated market's par never needs this, but a home-made market's can.
- A push that can't move the cheese isn't a roll, so nobody can be waited out.
- The scale is an ordinary square, and shoppers can land on it.

## What's proved

These hold for every market of up to 12 by 12 squares. The names in brackets are in site/src/rules. Two gaps apply to them all:

- The proofs cover the rules' functions. What the page passes to them, and what it then draws, says and saves, is only tested.
- A roll is proved to finish without a panic. Any other answer is proved right if it comes. That the generator, the judge and the builder always give one is only tested.

**Rolls**

- No shopper is ever outside the market, in a stall, or on a square with the cheese or another shopper (`Scene`).
- The cheese goes straight, passes through nothing that should stop it, and stops only when it has to. A roll always ends, and never panics (`roll`).
- Each shopper whose square it crosses goes to the side with more free squares, or to their badge's side in a tie. They go one square in dry weather, and in the rain as many as are free on that side.
- Anyone on that side is bumped as far as the diver goes, less one square for each free square between the two. Nobody else moves, and nobody goes through a stall or past another shopper (`nobody_goes_through_anything`).
- Each standing shopper that the cheese reaches sits for exactly two more rolls, and nobody else sits down.
- A push adds one roll to the game, unless the way is blocked or the cheese is already on the scale (`Game`).

**Markets**

Each market is checked against the first two rules below as it's generated or judged. The proof is that none can be played without passing (`Puzzle`).

- Every market has a solution that follows the rules, ends on the scale, and is stopped at least once by a shopper who fell in an earlier roll.
- However you win, a shopper has stopped one of your rolls, though it may be one who had no room to dive. Stalls and walls are never enough (`every_win_needs_a_shopper`).
- Par can be made, and no win takes fewer rolls (`par_is_the_fewest`).
- A generated market has the par that was asked for, and nobody starts on its scale. Its solution has at least as many stops by seated shoppers as were asked for, and none by a shopper with no room to dive. The generator checks these, and throws away a market that fails. That each town and level asks for the right numbers is only tested.
- The code in a market's link reads back as that market, and no two markets have the same code (`code_reads_back`, `codes_differ`). That a code keeps its layout from one version of the page to the next is only tested.

**Home-made markets**

A layout is a home-made market as it starts: its weather, and what's on each square.

- A layout is square, 4 to 8 a side, and has one cheese, one scale and at most twelve shoppers, each on a square of its own (`Layout`). This is checked whenever one is made.
- A link's code is read as the layout that it spells, and anything else is refused (`Layout.parse`). Which symbol stands for which thing is only tested.
- A market starts with just its layout's weather, cheese, stalls and standing shoppers (`Layout.start`).
- A layout can be made from a game just when the game has a roll, isn't won, and has no shopper on the scale (`Layout.made_from`). It may still not pass the judge. That it fits a layout's limits is checked on every call.
- That layout has the game's size and weather, and every piece where it was after the last roll, with none added. Each shopper is standing, with the same badge (`every_piece_stays_put`).
- An edit is refused just when "Building a market" says so. Otherwise it changes the size, weather and squares just as described there (`edited`). Which objection the judge gives is only tested.
- The judge gives the first of his three reasons that applies, or the true par if none does (`inspect`, `Inspection.advance`). Taking the shoppers away, to try the first reason, is only tested.
- The marked squares are just those where the scale would pass, out of the free ones and its own, and each has the par that it would give.
- A home-made market can be played only if it passes, and then has its layout's start and scale (`Venue.puzzle`). So it can be won, every win needs a shopper as a stop, and its par is the fewest rolls. That one which passes does open for play is only tested.

**Hints**

- A hint is the first roll of a shortest way to the scale, and gives that way's length (`advise`).
- The judge finds a dead end only if no rolls at all, however many, reach the scale.
- Asked for a hint, the judge is never stumped within eight rolls of the scale. Further off he may give up, and no proof limits how long he thinks first.
- That he ever finds a dead end is only tested. When he looks for one unasked he gives up sooner, so he can miss it.

**Kept games**

A bookmark is what the browser keeps of a game. Writing it at each change, reading it for the right market and bringing back its hint are only tested.

- A game has a bookmark just when it has a roll and isn't won. The bookmark has its rolls, and whether a hint counts (`Bookmark.of`).
- In the same market, a bookmark brings back exactly the rolls and position that were left. Even a damaged one gives either nothing, or a half-played game in which its rolls are played by the rules (`Bookmark.resume`).
- The list of kept markets has at most twenty, each once. A roll puts its market first, leaves the others in order, and pushes out only the twenty-first. No other change moves a market or pushes one out (`Recent`). That a game is dropped with its market is only tested.

**Rosettes**

- Only a win earns a rosette. It's bronze after a hint, and otherwise gold if it can't be done in fewer rolls, and silver if it can (`award`). Remembering that there was a hint is only tested.
- Adding a rosette keeps the better of it and the one that you had for that market, and changes nothing for any other (`Cabinet.add`). Saving the collection is only tested.

## What's only tested

- That a link opens the same market for good. The layout, scale, weather and par are pinned for every town, for 27 days, and for at least 20 seeds of each level and weather, and five links are read back from the page itself. If a test in rules/links.tests fails, undo the change and leave the pin, since people's links and rosettes depend on it.
- That the generator finishes is tried on those same markets. That a market has the size, weather, stalls and shoppers that were asked for is tried on random seeds of one small kind.
- Which sides a badge stands for, and that it's drawn that way.
- That the judge's words match the advice and the rosette, that advice on an earlier scene or market is never shown, that a hint counts only if it's spoken, and for how long.
- That a player who leaves and comes back sees the same game, and wins the same rosette, as one who stays, on generated games. Two tabs, damaged games and full storage each have a test.
- That Back and Forward show what a fresh load does. A page test's browser never keeps a page that's left, so test/coming_back.mjs tries this in Chromium, on set cases and on random walks with a second tab.
- That Undo brings back each position and rosette as it was.
- That the builder copies a market truly, which is tried on every town and a fresh market of each level.
- That the builder's address, Undo, picture and words follow its edits, by mouse, touch and keys, and that no earlier ruling or mark is shown. The squares' names and the focus are read back, but no real screen reader has been tried.
- That a copied link is that of the layout on the screen, and that the address bar catches up within a second. It never lags in a page test, so test/copied_link.mjs tries this in Chromium.
- That Play waits for par, that a link which doesn't pass opens in the builder, that a game, hint and rosette go with their layout, and that building changes nothing that's kept.
- That "Make a market from here" goes to that layout's link, by mouse, touch and keys, and is disabled when there's none.
- That one Back then returns to the game, that no rolls, hint or rosette are carried over, and that making changes nothing that's kept, even by a double click or with a second tab.
- That badges are large enough, and that nothing in a preview lies on a countdown, which is tried on three games.
- What counts as a click, a repeated click and a swipe, on both sides of each limit.
- That a key calls off a press, by mouse or finger, and does just what it would with no pointer down.
- That a pinch, with its other finger on the market or off it, or a double click on a dialog, makes no roll, and that no preview or swipe is carried into the next market.
- That the rosette which was won is saved for the market that was played, that earlier saves are read, even with bad entries among them, and that several tabs keep each other's.
- That the judge tells of just the wins that aren't saved, and that no failed save brings a notice.
- That the page fits a touch screen is tried at some 80 sizes, in this Chromium's fonts.
- Page tests play by keys, pointer and touch, and read back the market, the preview, the counts, Undo and Restart. The times of the sounds are tested, but not how they sound.

In case a claim itself is wrong, whole rolls are also compared with a separate plain model on random crowds, routes with a brute-force search on a small market, and rulings and marks with a plain model on random layouts of 4 and 5 a side.

In a browser that can't start a worker, the page generates and solves on its own thread, and the builder's judge works there in short turns between edits. A page test can't take the worker away, so test/limited_browser.mjs plays and builds in the built page in Chromium with it missing, throwing and failing to load, and also with storage blocked.

## The code

| In site/src | What it has |
|-|-|
| rules/ | The rules, the solver, the generator, advice, bookmarks and rosettes, with no vars or views. Start at scene.stet and roll.stet, or for home-made markets at layout.stet, edits.stet and ruling.stet. roll_laws.stet and routes.stet define the claims' terms, and the files named *_proofs.stet have their lemmas |
| play, aim, hints, travel, saves, prizes, reel | The state: the game, the pointer, advice, the address, kept games, rosettes and the animation |
| building, findings | The builder's state: what's picked, Undo and the judge's report. The draft itself is in the address |
| clip, remarks, description | Plain functions that turn a roll into frames, the judge's words, and words for a screen reader |
| art/ | The SVG drawings |
| The rest | The views, each with its style sheet, and the keys and sounds |

It uses Stet's look, icons, dialog, toasts, tooltips, shortcuts, list_keys, undo and gestures. The tour is a row of links and not widgets/tabs, because each town has its own address, and tabs would take the arrow keys that roll the cheese. The builder's squares aren't extra/data_table's grid, which is for rows of records with headers and text to edit, and not for clear cells over a picture.
