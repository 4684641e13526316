# The Cheese Has Phases

The village rolled its cheese over the edge, and now there is no moon. In this grid puzzle you climb
down fifteen screens of cliff after it, while it waxes and wanes and the ledges come and go with its
light. You have to catch it full. Something waits at the bottom, and a workshop lets you make more
screens and send them to friends.

It's a web page of HTML and SVG, written in Stet. Stet's pages are experimental, and this one has
been tried only in Chromium. SPEC.md is the owner's brief, and this file has every other rule.

## Catch your first cheese

Run this in the project's folder, with Stet and Node 22.15 or later installed:

    stet run --watch

Open http://127.0.0.1:8080. Press the right arrow six times, and then Space twice. The cheese turns
full as it rolls into you, and the card says "Caught it full!" Press Enter to go on down.

| Key | What it does |
|-|-|
| The arrows, or W, A, S and D | They step and climb. |
| Space | It waits for a turn. |
| Z and Y | They undo and redo. |
| R | It restarts the screen. |
| H | It gives a hint. |

Each has a button too, and a slider rewinds. Screens lets you choose any screen, and Rules shows what
each kind of ledge looks like.

## How a turn goes

In each turn you move, then the cheese does, and then you and the stones drop as far as you can.

- The cheese has six phases. It shines in the three round full, and is dark in the other three.
- On a floor, it rolls one square and turns one phase. It reverses at rock, at a stone and at you.
  If it's blocked both ways, it turns on the spot.
- With no floor, it falls one square a turn and keeps its phase, so a long drop holds the light.
  Whether it rolls or falls is settled before you move.
- Pale ledges exist only while it shines, and black ones only while it's dark. A ledge is a floor
  and never a wall, so none can close on you.
- You catch it by sharing its square while it's full. In any other phase, it's solid.
- You can shove one stone and climb ropes, but can't jump. A rope holds you, but not a stone or the
  cheese. A move that can't be made takes no turn.
- The chase is lost if you or the cheese drop off the screen. If you both do, the card says "You fell."

A screen's *par* is the fewest moves that catch the cheese, and your *best* is the fewest that you've taken.

## The rules that must always hold

1. **Whatever can be played or shared can be won** in its par, under the rules as played, and starts
   with you and the stones at rest. That goes for each night of the fifteen, and for a made screen,
   whatever a link or the browser's storage holds.
2. **You can always see which ledges will vanish next,** and that's right whichever move you choose.
3. **Undo goes back any distance,** even after a fall.
4. **Nothing done to one screen or night changes another,** or another's best or chase, even from a
   second tab. A browser has no lock on its storage, so that excepts two tabs' saves within a few
   milliseconds.
5. **Your work is saved** once there's room for it.
6. **A link gives back exactly the screen that was shared.**
7. **Dragging a piece changes only the square that it leaves and the one where it ends,** or else nothing.

## The rest of the rules

### Going back, and seeing ahead

Restart only rewinds, so Undo doesn't take it back. Redo or the slider does, until your next move.

When a chase is lost, "Take it back" has the focus, and goes back one move. If the cheese can't be
caught from there, the card also offers "Back to move N", the last move from which it can. Both only
rewind, so Redo still leads to the fall.

The dial speaks only of ledges that the screen has. It says when the solid ones vanish, or else when
the others appear, or with no ledges at all, when the cheese is next full.

The trail shows where the cheese goes if you only wait. If that would drop you off the screen, it
goes on as if you were gone. It ends in a ring where the cheese next turns full, or falls into your
arms. If the cheese would leave the screen first, it runs to the bottom and has no ring.

The pictures under Screens show ropes as thin lines.

### Keys

A Latin letter works wherever it is on the keyboard. A letter of any other alphabet does what the key
in its place on a US keyboard does.

A key does one thing. A button that you reach by Tab takes Space, and the slider takes the arrows.
Those keys play again once you click, close a dialog, or move by an arrow or a letter, or the button
goes away. An undo or a refused move doesn't count. A button that has just been disabled keeps Space,
so one press too many on Undo loses nothing. A card that takes the focus by itself takes only Enter.

### Another night

After a catch on one of the fifteen, "Another night" plays that screen again, with the cheese starting
one phase later. The screen as it's listed is night 1, and after night 6 comes night 1 again. A night
that can't be won, or that would start with a stone in the air, is skipped, and the others keep their
numbers. That leaves 70: screens 5, 10, 11 and 12 skip nights 2 to 4, and screen 14 skips 3 to 5.
Screen 15 has no other night, and so no button.

- A later night says "Night 2.", or its own number, in place of the lesson. Par, the star, the dial,
  the trail, hints and Remix all go by the night in play.
- No best is kept for a later night. Screens and the ending count only night 1.
- "Go on down" and Screens always lead to night 1, even of the screen in play.

### The workshop

Screens also lists "Your screens", which you can play, edit, or delete after confirming. "New screen"
opens the workshop on a bare floor. "Remix" opens it on a copy of the start of the screen in play,
which in the workshop is the one being edited.

Choose a tool, and click, touch or drag on the picture. Or move the cursor with the arrows or WASD,
paint with Space or Enter, and choose tools with 1 to 9. Z undoes and Y redoes.

- A square holds one thing. You and Cheese move that piece and leave air. Painting over a piece is
  refused, and so is a fifth stone.
- While a piece is dragged over the other piece or off the picture, it shows where it began. A drag
  that ends there changes nothing.
- You set the cheese's phase and heading, and a title of up to 30 characters. A blank one shows as
  "Untitled". A character is a Unicode code point, so 🧀 is one, and a flag is two.
- Undo and Redo cover every edit but the title's, even after Play, until you reload or edit another
  screen. A drag is one edit, and one that changes nothing is none. If another tab edits the same
  screen, this one follows it, and its Undo starts again from there.
- Screens that share a title share nothing else. Renaming keeps a screen's best and chase. Any other
  edit starts them afresh, and undoing it brings them back. Painting the screen back as it was doesn't.

The workshop's verdict is "Checking…" until it's known, and then the first of these that applies:

1. "You would fall at the start." That includes standing on a stone that would.
2. "A stone would fall at the start." The cheese may.
3. "It can be caught in N moves." N is its par. Only then is the screen *ready*.
4. "Too tangled to check." There are more than 200,000 positions, and no catch in the nearest 200,000.
5. "It can't be caught."

Play and "Copy link" need a ready screen, and choosing any other opens the workshop. A made screen
plays like the fifteen, with Edit in place of "Go on down", and never counts toward the ending.

Its hints stop at 200,000 positions too. Past that, they say "The rock is silent.", and "Back to move N"
is left out. If only the search for N passes the limit, the hint still says that it can't be caught from
here. These searches run in a web worker, and if its script can't be fetched, they wait until it can.

### Links

A link holds the whole screen, and the workshop shows it as text too. Opening one checks its screen
afresh. If it's ready, it's played, and added to Your screens unless one there is identical, title
included. Otherwise, or if the link is damaged, the page says "That link has no screen that can be
won.", saves nothing, and opens as usual.

A link ends in `#screen=`, some JSON in URL-safe base64, a dot, and that JSON's CRC-32 in decimal. The
storage's key "screens" has the same JSON for each screen, and rules/sketch.stet describes it.

### Saving

The browser remembers your bests, whether you muted the sound, and every edit of a made screen, ready
or not. A saved screen that can't be read is left out of the list.

It also keeps the chase on each screen and night, with its undo and redo. If two tabs play one screen,
the chase that changed last is kept. A won chase isn't kept, so however you leave a catch, that screen
begins again. Choosing the screen and night in play isn't leaving.

A reload, even in the workshop, comes back to the night or the made screen that its own tab last chose
or played. A new tab opens on the one that was last chosen or played in any tab. A move, or going back
or on through a chase, counts as playing, and a reload doesn't. If that made screen is deleted, or a
reload finds it no longer ready, the night that you were last on takes its place. Deleting the screen
that you're editing takes you there too. A saved night that can't be played gives night 1.

If the storage is full, your changes wait in their tab, and are lost if it's reloaded or closed. Once
there's room, the tab's next save of any kind takes along all that was waiting. If two tabs changed
the same screen, a change that's waiting gives way to one that's been saved. That goes for an edit, a
title, a deletion and a chase. Of two bests, the better is kept.

The notice that a save failed lies over the foot of the window until it's dismissed, and moves nothing.
The workshop also warns of an unsaved edit until a save works, above any other message.

## Known faults

In these steps, L and R are steps and a dot is a wait.

- **No notice says that a chase isn't being saved.** With the storage full, play `..RR` and reload.
  It's move 0, and you weren't warned.
- **One key in an old tab replaces a longer chase.** Play `.R` on screen 9, and go on to move 13 in a
  second tab. The first doesn't follow, and one Undo there saves its two moves over the thirteen.
- **A reload while a link is being checked loses the link,** since it leaves the address bar at once.
- **Remix at The Bottom can copy an old version of a made screen.** Play one, press Edit and paint a
  rock. Choose The Bottom, and then Remix. The copy hasn't got the rock.
- **Pasting can cut a title short.** Twenty 🧀 that are pasted over 30 x's come out as fifteen. Pasting
  "The " in front of a title of 28 characters drops its last two, and Ctrl+Z doesn't bring them back.
- **Backspace in the workshop's read-only Link field undoes the last edit.** Redo brings it back.
- **Some keyboards lack a key.** The Thai letters in the places of 4, 5 and 8 choose no tool, and nor do
  Persian digits. In Hebrew, the key in W's place types an apostrophe, and doesn't climb.
- **A screen can be "Too tangled" sooner than it need be.** The search counts a new position when stones
  swap places, or when a lost stone fell down another column. With the cheese full and heading right,
  it counts 246,697 on this screen, of which a player could tell 81,919 apart.

      C.#...........
      ##############
      ..............
      .|...|........
      o|o@.|o.......
      #|###|##.#####
      .|...|........
      .|...|........
      .|..o|........
      ##########...#

- **A damaged screen in the storage is erased by the next save of any screen.** Change one's phase to
  "blue" under the key "screens", and press "New screen".

## What's proved

- **Each night that can be played starts at rest, and can be won in its par.** The proof plays a
  solution to each, by the same rules as the page. A night is its screen with only the cheese's phase
  moved on, and the next night is the next that isn't skipped, or else night 1.
- **Any made screen that's played or shared starts at rest, and can be won in its par.** The win is
  checked each time that a screen is judged, by playing the route that was found.
- **A turn goes as "How a turn goes" says,** for the cheese, for you and for the stones. A move is
  refused exactly when the rules forbid it, a cheese is only ever caught full, and nothing on the screen
  is ever inside rock or a stone. Every turn comes to an end. These rules are stated apart from the
  code, in rules/rulebook.stet, and the few helpers that the two share have claims of their own.
- **The forecast is exact.** Whichever move you make, each ledge vanishes, appears or stays as was
  forecast. What the dial is given to promise happens on just that roll, if the chase lasts that long.
  It never names a shade of ledge that the screen hasn't got, nor leaves out a solid one during a chase.
- **Undo goes back any distance,** to just the position that was there. Undo, Redo, Restart and a hint
  lose no move, and a new move replaces only those that were undone.
- **A chase keeps to the rules** from the start of its screen and night. Replaying its moves gives back
  the same chase, and no saved moves can give one that breaks the rules.
- **Each night and each made screen has its own name in the storage,** even if titles match. A catch
  on a later night is never recorded as a best.
- **Joining a tab's waiting screens and chases to the saved ones undoes nothing that another tab saved
  or deleted,** and keeps every other change that was waiting. Of two bests, it keeps the better.
- **Painting a square changes only that square,** and the one that a piece leaves. It's refused
  exactly when it would cover a piece or add a fifth stone. Every made screen, however it arrived, has
  one of you, one cheese and up to four stones, which start where they were painted. It's judged to
  have a fall at the start exactly when you or a stone would fall, though which of you the verdict
  names is only tested.
- **A link's text gives back exactly its screen,** title included, and so does the form that's saved.

The proofs about the page rely on Stet's experimental model of one, and no proof rules out a crash.

## What's only tested

- **The search** is compared with a plainer one. No proof says that it finds a route whenever there is
  one, or the shortest. So a par that's too high, a bad hint, or a night or a screen that's wrongly
  called hopeless would break only a test.
- **Saving and loading** are compared with plain models, through random play in two tabs while the
  storage fills and empties. No proof says that anything is saved, that it goes under the right name,
  that the join is given the right values, or that a reload comes back to the right place. Nor does
  one follow a link through the address bar.
- **All that you see, hear and press** is tested by playing the page, in windows from 320 by 480 up.
  That takes in the drawing of the ledges' warnings, the trail, the wording of the dial and the verdict,
  each key, button and drag, and the few lines that pass those on to the proved code. Of the
  animations, only the trembling of cracked ledges is checked.
- **The page remembers verdicts.** It's only tested that it uses the one for the screen as it is now,
  and so that Play and "Copy link" give your latest edit.
- **Reading the fifteen from their pictures** is only tested, and so is which kind of rock, rope or
  ledge each tool makes.
- **Crashes** are looked for by making every move from every position that can be reached on any night,
  and by searching generated screens.

## The code

    stet prove          # proves the claims
    stet test           # runs the tests, many of them in Chromium, in some ten minutes
    stet test --scripts # also runs test/ on the built site, and needs Python 3.10
    stet release        # writes the site to site/dist

| In site/src | What it has |
|-|-|
| rules/ | This is the game, with no page in it. Start at `play` in turn.stet. The fifteen are in screens.stet, and their nights in nights.stet. |
| app.stet, views/, art/ | These draw the page, with pixel art in eight colors. The styles are in site/style.css. |
| whereabouts.stet, places.stet | The first says where the player is, and the second takes them somewhere else. |
| game.stet, course.stet, ending.stet | These have the chase in play, the screen that it's on, and The Bottom. |
| commands.stet, workshop_keys.stet, tabbing.stet | These say what each key does. |
| notices.stet, sound.stet | These have the hints and refusals, and the beeps and Mute. |
| workshop.stet, checks.stet, links.stet | These edit, judge and share made screens. |
| shelf.stet | This saves made screens. Its first lines say how their six types fit together. |
| bookmarks.stet, bests.stet, visits.stet | These save the chases, the bests, and the place to come back to. The last two share a key, which progress.stet has. |
| saving.stet | This keeps what couldn't be saved until there's room, and joins it to other tabs' saves by rules/merging.stet. |

A file's tests are beside it, in a .tests file. The page tests share the helpers in reading.tests,
making.tests and windows.tests, and those of a full storage are all in saving.tests. Each script in
test/ checks one side of the built site, through chromium.py. If you change a type that's saved, run
`stet accept`, which records it in saved/.

The page uses Stet's look, dialogs, toasts and shortcuts, and the workshop uses extra/undo. A chase
leaves extra/undo, which goes one step at a time, because the slider and the hints need the whole
history, and its claims are proved here. The page leaves the icons too, since their smooth strokes
don't suit the pixels, and extra/gestures, which pans and zooms where the workshop paints.
