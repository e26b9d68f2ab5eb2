# The Runaway Cheese

This is a sliding puzzle in a web page, for anyone who has a few minutes. You roll a giant cheese through a market, and try to bring it to rest on the judge's scale. The cheese only stops when it hits something. Shoppers dive out of its way and sit down, and for two rolls you can use them as brakes.

There's a tour of twelve towns, a market of the day, and fresh markets at three levels. You can also build a market of your own, and share any market by its link.

## Win your first market

The page is written in Stet, whose pages are experimental, and it has only been tried in Chromium. With Stet and node installed, start it from this folder:

    stet run --watch

Then open http://127.0.0.1:8080/?market=curd, which is Little Curd, the first town. Here `O` is the cheese, `S` the scale and `#` a stall. An arrow is a standing shopper, and a digit is a seated one, who'll stay down for that many more rolls.

    At the start    After right     After up        After left
    . ↙ # . .       . ↙ # . .       . ↙ # . .       . ↙ # . .
    # . . . #       # . . . #       # . . . #       # . . . #
    . . S . .       . 2 S . .       . 1 S . O       . ↘ O . .
    O ↘ . . .       . . . . O       . . . . .       . . . . .
    . . . . .       . . . . .       . . . . .       . . . . .

1. Press the right arrow key. The cheese rolls to the wall, and the shopper in its lane dives out of the way and sits down beside the scale.
2. Press the up arrow. A stall stops the cheese, in the scale's row.
3. Press the left arrow. The seated shopper stops the cheese on the scale.

The judge says "Magnificent! 3 rolls, and it can't be done in fewer." You win a gold rosette, and "Next town" takes you on. If you go wrong, Z undoes a roll, R restarts and H asks for a hint.

## What you can rely on

Stet proves how the cheese and the shoppers move, in every market. Nobody ever leaves the market or shares a square. Each market that you can play can be won, and only with a shopper as a stop. Its par is the fewest rolls that will do, and a hint always names the first roll of a shortest way.

The page around those rules is only tested. That includes what it draws and says, how it hears keys and fingers, and what it saves. [What's proved](#whats-proved) and [What's only tested](#whats-only-tested) have the details, after the rules.

## The rules

### Rolling

1. The cheese rolls straight until it meets a stall, the wall or a seated shopper. It has to stop on the scale, and not just cross it.
2. A standing shopper in its lane dives to the side with more free squares, and sits down. The badge that they wear settles a tie.
3. A diver bumps along anyone who's in the way.
4. Seated people get up after two more rolls.
5. Nobody leaves the market or shares a square.
6. Every generated solution uses a fallen shopper as a stop. One who sits down on the spot has fallen too, so markets like `?market=mature-dry-3`, which can be won with no other stop, stay.

SPEC.md leaves these open, so they were decided here:

- Free squares are counted as far as the first stall or wall, and include those beyond other people.
- A dive is one square. In a rainy market, it's a skid that goes as far as there's room.
- Someone who's bumped stays standing or seated, as they were.
- A shopper with no free square on either side sits down on the spot, and stops the cheese. A generated market's par never needs this, but a home-made market's can.
- A push that can't move the cheese isn't a roll, so nobody can be waited out.
- The scale is an ordinary square, and shoppers can land on it.

### Markets, rosettes and hints

The page generates and solves each town, day's market and fresh market from a seed, and its address is a link to that same market. Par is the fewest rolls that will do. It wins a gold rosette, a longer way wins silver, and a win after a hint is bronze.

A hint counts only if it names a roll, so word of a dead end, or that the judge is stumped, costs nothing. The page says by the count of rolls that a hint counts. It's kept with its game, and outlasts Undo, Restart and Play again, but doesn't change a win that came before it. A market that opens at its start has no hint against it, so a player may come back and win gold.

### Keys, clicks and swipes

You can roll with the arrow keys, the buttons or a swipe, or by a click along the cheese's row or column. To preview a roll, point there, hold the swipe, or press Shift and an arrow. W, A, S and D roll too, and Ctrl+Z undoes.

- A press that never strays 24 pixels across or down is a click on the square where it began. One that does is a swipe, and does nothing if it's brought back.
- A click makes no roll within half a second and 24 pixels of the click before it, even if that one made none.
- For half a second after a dialog closes, a click on the market does nothing, in a game or in the builder. Picking a thing in the builder ends that pause.
- A gesture with two fingers never rolls, wherever on the page the other finger is.
- In a game, Z, R, H or an arrow, with or without Shift, calls off any press that's under way, and letting go then does nothing. With Shift, that's all that Z, R and H do. The arrow buttons and Hint call off a press too, but the buttons for Undo and Restart don't.

### What's on the screen

A seated shopper's countdown is a red clock in a corner of their square. A preview's counts of free squares are green tags on the sides of a diver's square. Nothing in a preview hides either.

On a touch screen from 360 by 640 upright, or from 568 by 320 sideways, the market, the counts, the judge's words and every button for playing or building show without scrolling. The market is at least 300 pixels upright and 250 sideways, and those buttons at least 40 each way. The towns may need scrolling. At 360 by 640, a badge is at least 14 pixels across in any market.

### What the browser keeps

The browser keeps your best rosettes, and the half-played games of the twenty markets in which you last rolled. However you come back, you get the same position and count of rolls, and Undo goes back roll by roll to the start.

- After Back or Forward, a market shows just the game that a reload would. Switching tabs or apps moves no open game.
- Only a roll moves a market up among the twenty, and not a visit, Undo, Restart or a hint. A market that you've since won or restarted is still one of them.
- A market that you left won, or at its start, opens at its start. So Undo can only take back a Restart until you leave.
- If two tabs play one market, the later change is kept, and neither tab's open game moves. A change is a roll, an Undo or Restart that does something, or the hint that starts to count.
- A rosette or a game that can't be read, or a game that the rules don't allow, is dropped alone. The rest are still shown and kept.

With storage full or blocked you can still play, and no failed save brings a notice, since that would cover a phone's buttons. A game that couldn't be saved opens at its start, and never at an earlier position. A choice of sound lasts until a reload. The judge says with a win that its rosette couldn't be saved, unless one as good is saved already, and his words go when the won game does.

### Building a market

"Build a market", in More markets, opens the builder on a copy of the current market's start. A market is square, 4 to 8 a side, and dry or rainy. It has one cheese, one scale, any stalls and up to twelve standing shoppers, and no two things share a square.

- Pick a thing or the eraser, and then a square. That replaces any stall or shopper there. The cheese and the scale move, and can't be erased or covered.
- Grow adds an empty right column and bottom row. Shrink removes them, unless the cheese or the scale is there. Clear removes every stall and shopper.
- A refused edit changes nothing, and the judge says why. Undo takes back edits one by one, until you leave or reload. An edit that changes nothing isn't one of them.
- It all works by mouse, by touch and by keys. The market is one stop for Tab, where the arrows move and Enter or Space chooses a square. C, S, X, E and 1 to 4 pick a thing, and Z or Ctrl+Z undoes.
- In the builder, "Build a market" leaves the draft and its Undo as they are. It's disabled while a market is still being set up.

After each edit the judge gives his ruling, which is par or the first of these reasons that applies. He never gives up, editing never waits for him, and nothing that he found for an earlier layout is shown. Play works only once he has given par.

1. With no shoppers at all, the cheese could still stop on the scale.
2. There's no way within twelve rolls.
3. None of the shortest ways is stopped by a shopper who fell in an earlier roll.

While the scale is picked, each free square where it would pass is marked with its par, and so is its own.

A home-made market plays like any other. Its hint, rosette and kept game belong to its exact layout and weather, so a copy of a town shares none with the town. It counts among the twenty markets whose games are kept. Building never changes a kept game or a rosette. The builder shows your best rosette for its layout, and a win offers "Edit this market".

### Making a market from a game

"Make a market from here", next to "Build a market", goes to the link of a home-made market that starts where your game is now. That's after your last roll, even if the picture hasn't caught up. It works in every kind of market, by mouse, touch and keys.

- Every piece is just where it was, in a market of the same size and weather. Each shopper keeps their badge, and starts standing.
- Making a market changes no kept game and no rosette. The new one has its own par, and takes no rolls, hint or rosette from your game. You get any that are already kept for its layout.
- If it doesn't pass, it opens in the builder with the reason, as its link would.
- One Back returns to the game that you came from, as it's kept. If the new market is the one that you're in, the dialog just closes, and Back's history gains nothing.
- It's disabled at 0 rolls, after a win, while a shopper is on the scale, in the builder, and while a market is being set up.

### Links

A home-made market's link is `?market=own-dry-` or `?market=own-rainy-`, and then its rows from the top, joined by hyphens. A square is `o` for empty, `x` for a stall, `c` for the cheese, `s` for the scale, or a shopper: `1` prefers up or left, `2` up or right, `3` down or left, and `4` down or right.

- The builder's address has the same code after `?build=`, and follows each edit without adding to Back's history. In a long run of quick edits the address bar may lag, by under a second, and a reload or Back in that time can lose the last of them.
- "Copy a link" always gives the link of what's on the screen.
- A well-formed `?market=` link that doesn't pass opens in the builder, with the reason. An ill-formed link of either kind gets a notice, and the tour.
- An address with both `market` and `build` goes by `market`.

### In a browser with no worker

If the browser can't start a worker, the page generates and solves on its own thread, and the builder's judge works there in short turns between edits.

## What's proved

These hold for every market of up to 12 by 12 squares. The names in brackets are in site/src/rules. Two gaps apply to them all:

- The proofs cover the rules' functions. What the page passes to them, and what it then draws, says and saves, is only tested.
- A roll is proved to finish without a panic. Any other answer is proved right if it comes. That the generator, the judge and the builder always give one is only tested.

**Rolls**

- No shopper is ever outside the market, in a stall, or on a square with the cheese or another shopper (`Scene`).
- The cheese goes straight, passes through nothing that should stop it, and stops only when it has to. A roll always ends, and never panics (`roll`).
- Each shopper whose square it crosses goes to the side with more free squares, or to their badge's side in a tie. They go one square in dry weather, and in the rain as many as are free on that side.
- Anyone on that side is bumped as far as the diver goes, less one square for each free square between the two. Nobody else moves, and nobody goes through a stall or past another shopper (`nobody_goes_through_anything`).
- Each standing shopper that the cheese reaches sits for exactly two more rolls, and nobody else sits down.
- A push adds one roll to the game, unless the way is blocked or the cheese is already on the scale (`Game`).

**Markets**

Each market is checked against the first two rules below as it's generated or judged. The proof is that none can be played without passing (`Puzzle`).

- Every market has a solution that follows the rules, ends on the scale, and is stopped at least once by a shopper who fell in an earlier roll.
- However you win, a shopper has stopped one of your rolls, though it may be one who had no room to dive. Stalls and walls are never enough (`every_win_needs_a_shopper`).
- Par can be made, and no win takes fewer rolls (`par_is_the_fewest`).
- A generated market has the par that was asked for, and nobody starts on its scale. Its solution has at least as many stops by seated shoppers as were asked for, and none by a shopper with no room to dive. The generator checks these, and throws away a market that fails. That each town and level asks for the right numbers is only tested.
- The code in a market's link reads back as that market, and no two markets have the same code (`code_reads_back`, `codes_differ`). That a code keeps its layout from one version of the page to the next is only tested.

**Home-made markets**

A layout is a home-made market as it starts: its weather, and what's on each square.

- A layout is square, 4 to 8 a side, and has one cheese, one scale and at most twelve shoppers, each on a square of its own (`Layout`). This is checked whenever one is made.
- A link's code is read as the layout that it spells, and anything else is refused (`Layout.parse`). Which symbol stands for which thing is only tested.
- A market starts with just its layout's weather, cheese, stalls and standing shoppers (`Layout.start`).
- A layout can be made from a game just when the game has a roll, isn't won, and has no shopper on the scale (`Layout.made_from`). After a roll, it gives a shopper on the scale as its reason just when one is there. A layout that's made may still not pass the judge. That it fits a layout's limits is checked on every call.
- That layout has the game's size and weather, and every piece where it was after the last roll, with none added. Each shopper is standing, with the same badge (`every_piece_stays_put`).
- An edit is refused just when "Building a market" says so. Otherwise it changes the size, weather and squares just as described there (`edited`). Which objection the judge gives is only tested.
- The judge gives the first of his three reasons that applies, or the true par if none does (`inspect`, `Inspection.advance`). Taking the shoppers away, to try the first reason, is only tested.
- The marked squares are just those where the scale would pass, out of the free ones and its own, and each has the par that it would give.
- A home-made market can be played only if it passes, and then has its layout's start and scale (`Venue.puzzle`). So it can be won, every win needs a shopper as a stop, and its par is the fewest rolls. That one which passes does open for play is only tested.

**Hints**

- A hint is the first roll of a shortest way to the scale, and gives that way's length (`advise`).
- The judge finds a dead end only if no rolls at all, however many, reach the scale.
- Asked for a hint, the judge is never stumped within eight rolls of the scale. Further off he may give up, and no proof limits how long he thinks first.
- That he ever finds a dead end is only tested. When he looks for one unasked he gives up sooner, so he can miss it.

**Kept games**

A bookmark is what the browser keeps of a game. Writing it at each change, reading it for the right market and bringing back its hint are only tested.

- A game has a bookmark just when it has a roll and isn't won. The bookmark has its rolls, and whether a hint counts (`Bookmark.of`).
- In the same market, a bookmark brings back exactly the rolls and position that were left. Even a damaged one gives either nothing, or a half-played game in which its rolls are played by the rules (`Bookmark.resume`).
- The list of kept markets has at most twenty, each once. A roll puts its market first, leaves the others in order, and pushes out only the twenty-first. No other change moves a market or pushes one out (`Recent`). That a game is dropped with its market is only tested.

**Rosettes**

- Only a win earns a rosette. It's bronze after a hint, and otherwise gold if it can't be done in fewer rolls, and silver if it can (`award`). Remembering that there was a hint is only tested.
- Adding a rosette keeps the better of it and the one that you had for that market, and changes nothing for any other (`Cabinet.add`). Saving the collection is only tested.

## What's only tested

Page tests play by keys, mouse and touch, and read back what the page shows. The scripts in test/ try the built page in Chromium. No real phone or screen reader has been tried.

- **Markets and links.** A link opens the same market for good. Every town, 27 days, and at least 20 seeds of each level and weather are pinned, which also shows that the generator finishes, and five are read back from the page. If a test in rules/links.tests fails, undo the change and leave the pin, since people's links and rosettes depend on it. Random seeds of one small kind give the size, weather, stalls and shoppers that were asked for. test/copied_link.mjs tries copying a link, and the address bar's lag.
- **Playing.** The picture, badges, preview and counts follow the game, and Undo brings back each position and rosette. The judge's words match the advice and the rosette, and old advice is never shown. A hint counts only if it's spoken, and for as long as the rules say. The times of the sounds are tested, but not how they sound.
- **Keys, clicks and swipes.** Each limit is tried on both sides. A key calls off a press, and does just what it would with no pointer down. Neither a pinch nor a double click on a dialog rolls, and no preview or swipe is carried into the next market.
- **What the browser keeps.** On generated games, a player who leaves and comes back has the same game and rosette as one who stays. A rosette is saved for the market that was played. Earlier saves, damaged ones, several tabs and full storage each have tests. test/coming_back.mjs tries Back and Forward, on set cases and on random walks with a second tab.
- **Building.** The builder copies every town, and a fresh market of each level, truly. Its address, Undo, picture, words and focus follow its edits, and no earlier ruling or mark is shown. Play waits for par, and a link that doesn't pass opens in the builder. A game, hint and rosette go with their layout, and building changes nothing that's kept.
- **Making a market from a game.** The button goes to that layout's link, or is disabled when there's none, and one Back returns. Nothing is carried over, and nothing that's kept changes, even by a double click or with a second tab.
- **Screens and browsers.** The page fits some 80 sizes of touch screen, in this Chromium's fonts, and its badges are large enough. In three games, nothing in a preview lies on a countdown. test/limited_browser.mjs plays and builds with the worker missing, throwing or failing to load, and with storage blocked.

In case a claim itself is wrong, whole rolls are also compared with a separate plain model on random crowds, routes with a brute-force search on a small market, and rulings and marks with a plain model on random layouts of 4 and 5 a side.

## The code

    stet test           # some of the page tests need Chromium
    stet test --scripts # adds test/, which needs Chromium and node
    stet prove
    stet release        # writes the site to site/dist, which works in any folder

| In site/src | What it has |
|-|-|
| rules/ | The rules, the solver, the generator, advice, bookmarks and rosettes, with no vars or views. Start at scene.stet and roll.stet, or for home-made markets at layout.stet, edits.stet and ruling.stet. The files named layout_*.stet have a link's code, and making a layout from a game. roll_laws.stet and routes.stet define the claims' terms, and the files named *_proofs.stet have their lemmas |
| play, hints, travel, saves, prizes, reel | The state: the game, advice, the address, kept games, rosettes and the animation |
| commands, aim, pointer, clicks, dialog_pause | What the player is doing: the keys, the roll to preview, the press that's under way, which clicks roll, and the half second after a dialog |
| building, findings | The builder's state: what's picked, Undo and the judge's report. The draft itself is in the address |
| background | Running long work in a worker, or without one |
| clip, remarks, description | Plain functions that turn a roll into frames, the judge's words, and words for a screen reader |
| art/ | The SVG drawings |
| The other .stet files | The views, with their style sheets, and the sounds |
| *.tests | The page tests, with a file for each subject |
| support/ | What those tests share: opening a market, a player's steps, pointing, reading the screen, and sample markets |

It uses Stet's look, icons, dialog, toasts, tooltips, shortcuts, list_keys, undo and gestures. The tour is a row of links and not widgets/tabs, because each town has its own address, and tabs would take the arrow keys that roll the cheese. The builder's squares aren't extra/data_table's grid, which is for rows of records with headers and text to edit, and not for clear cells over a picture.
