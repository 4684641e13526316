# The Cheese Has Phases

The village rolled its cheese over the edge, and now there is no moon. This is a grid puzzle in
fifteen screens, about climbing down after it and catching it full. Something waits at the bottom.

It's a web page of HTML and SVG, written in Stet. Stet's pages are experimental, and this one has
been tried only in Chromium.

    stet run --watch    # serves it, and needs Node 22.15 or later
    stet prove          # proves the claims
    stet test           # runs the tests, most of the page's in Chromium
    stet release        # writes the site to site/dist

## Playing

The arrows or WASD step and climb, and Space waits. Z undoes, Y redoes, R restarts and H gives a
hint. There are buttons for all of those, and a slider that rewinds. Since Space waits, use Enter to
press a button. Any screen can be chosen from Screens.

The browser remembers your screen, your fewest moves on each, and whether you muted the sound. A
chase starts afresh if you reload or leave its screen.

## The rules

In each turn you move, then the cheese does, and then you and the stones drop as far as you can.

- The cheese has six phases. It shines in the three round full, and is dark in the other three.
- On a floor, it rolls one square and turns one phase. It reverses at rock, at a stone and at you.
  If it's blocked both ways, it turns on the spot.
- With no floor, it falls one square a turn and keeps its phase, so a long drop holds the light.
- Pale ledges exist only while it shines, and black ones only while it's dark. A ledge is a floor
  and never a wall, so none can close on you.
- You catch it by sharing its square while it's full. In any other phase, it's solid.
- You can shove one stone and climb ropes, but can't jump. A move that can't be made takes no turn.
- The chase is lost if you or the cheese drop off the screen, and undo takes that back too.
  If you both do, it counts as your fall.

Whether the cheese rolls or falls is settled before you move. That's why the warning on a ledge is
right whichever move you choose.

## What's proved

The claims are in site/src/rules, and are about calls that return.

- **Every screen can be won.** Each lists a solution, which the build plays through the same
  function that the page uses. The proof fails unless every one ends in a catch at full.
- **The forecast is exact.** On any cliff and for any move, a ledge that's forecast to vanish,
  appear or stay as it is does so, and no other floor of the cliff changes. The count of rolls until
  the light changes is right too.
- **Undo goes back any distance.** No move loses an earlier position, even if it's fatal. Going to
  any turn gives just the position that was there, and each follows from the last by the rules.
- A cheese is only ever caught full.
- A falling cheese keeps its phase and heading, and goes down one square at most. Any other cheese
  turns one phase, and either rolls one square or turns round on the spot, unless it's caught first.
- A pale ledge is a floor exactly while the cheese shines, and a black one exactly while it's dark.
- No turn puts anything inside rock, or puts you or the cheese inside a stone.
- Waiting is always allowed until the chase is over, and no move is allowed after that.

## What's only tested

- When the cheese reverses or lands, which steps are allowed, shoving, ropes, and what holds you and
  the stones up. That two stones never share a square is tried on random moves.
- Hints, the cheese's trail, and that par is the fewest moves possible, by a search of each screen.
- The page: that it draws the forecast and the pieces where the rules say, its controls, saving, the
  earlier chasers and the ending. One test plays all fifteen screens by the keyboard.

No test checks the sound, the animation, or that a held key makes only one move.

## The code

| In site/src | What it has |
|-|-|
| rules/ | The game, with no page in it. Start at turn.stet. The levels are in screens.stet |
| art/ | Pixel art in eight colors, traced into SVG paths |
| game.stet, ending.stet, progress.stet | What the page knows and saves |
| commands.stet, notices.stet, sound.stet | Its keys, its messages and its beeps |
| app.stet, views/ | What it shows |

The page uses Stet's look, dialogs and shortcuts. It leaves extra/undo, which goes one step at a
time, because the slider and the hints need the whole history, and its claims are proved here.
It leaves the icons too, since their smooth strokes don't suit the pixels.
