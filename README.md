# The Runaway Cheese

A sliding puzzle in a web page. Roll a giant cheese through a market, and bring it to rest on the judge's scale. Shoppers dive out of its way and sit down, and for two rolls they're the obstacles that you stop it with.

    stet run --watch    # serves it at http://127.0.0.1:8080
    stet test           # some of the page tests need Chromium
    stet prove
    stet release        # writes the site to site/dist, which works in any folder

It's written in Stet, whose pages are experimental. It has only been tried in Chromium.

## How to play

Roll with the arrow keys, the buttons or a swipe, or click along the cheese's row or column. To see what a roll would do, point there, hold the swipe, or press Shift and an arrow. Z undoes, R restarts and H asks for a hint.

There's a tour of twelve towns, a market of the day, and fresh markets at three levels. The page generates and solves each one from a seed, and its address is a link to that same market. Par is the fewest rolls that will do. It wins a gold rosette, a longer way wins silver, and a win after a hint is bronze. The browser keeps your best rosettes, but not a game that's half played.

A hint counts against you only for that visit to the market, in that tab. It outlasts Undo, Restart and Play again. It's forgotten when you go to another market or reload the page, so you can take the hints, come back, and win gold with what you've learned. Only a hint that names a roll counts, and not word of a dead end or that the judge is stumped.

## The rules

1. The cheese rolls straight until it meets a stall, the wall or a seated shopper. It has to stop on the scale, and not just cross it.
2. A standing shopper in its lane dives to the side with more free squares, and sits down. The badge that they wear settles a tie.
3. A diver bumps along anyone who's in the way.
4. Seated people get up after two more rolls.
5. Nobody leaves the market or shares a square.
6. Every generated solution uses a fallen shopper as a stop.

SPEC.md leaves these open, so they were decided here:

- Free squares are counted as far as the first stall or wall, and include those beyond other people.
- A dive is one square. In a rainy market, it's a skid that goes as far as there's room.
- Someone who's bumped stays standing or seated, as they were.
- A shopper with no free square on either side sits down on the spot, and stops the cheese. The solution that sets par never needs this.
- A push that can't move the cheese isn't a roll, so nobody can be waited out.
- The scale is an ordinary square, and shoppers can land on it.

## What's proved

These hold for every market of up to 12 by 12 squares, and every roll.

- No shopper is ever outside the market, in a stall, or on a square with the cheese or another shopper (`Scene`).
- The cheese goes straight, passes through nothing that should stop it, and stops only when it has to. A roll always ends, and never panics (`roll`).
- Each shopper whose square it crosses goes to the side with more free squares, or to their marked side in a tie. In dry weather that's exactly one square. Others move only across the lane. Just who is bumped and how far, and the length of a skid, are only tested.
- Those in the lane sit for exactly two more rolls, and nobody else sits down.
- A puzzle's solution follows the rules, ends on the scale, and is stopped at least once by a shopper who fell in an earlier roll. This is checked for each market as it's generated, and the proof is that no `Puzzle` can exist without passing.
- However you win, a shopper has stopped one of your rolls. Stalls and walls are never enough (`every_win_needs_a_shopper`).
- Adding a rosette to your collection never loses one, or swaps it for a worse one. Saving the collection is only tested.

## What's only tested

- Whole rolls, with their bumps and skids, are compared with a separate plain model on random crowds.
- That par and the hints are shortest routes is compared with a brute-force search on a small market. The hint's search gives up after about 40,000 positions, and says so.
- That the generator finishes is tried on every town, and on 20 seeds for each level and weather.
- Page tests play by keys, pointer and touch, and read back the market, the preview, the counts, the judge's words and the rosettes. The times of the sounds are tested, but not how they sound.

## The code

| In site/src | What it has |
|-|-|
| rules/ | The rules, the solver and the generator, with no vars or views. Start at scene.stet and roll.stet |
| play, aim, hints, travel, prizes, reel | The state: the game, the pointer, advice, the address, rosettes and the animation |
| clip, remarks, description | Plain functions that turn a roll into frames, the judge's words, and words for a screen reader |
| art/ | The SVG drawings |
| The rest | The views, each with its style sheet, and the keys and sounds |

It uses Stet's look, icons, dialog, toasts, tooltips, shortcuts, undo and gestures. The tour is a row of links and not widgets/tabs, because each town has its own address, and tabs would take the arrow keys that roll the cheese.
