# The Cheese Has Phases

The village rolled its cheese over the edge, and now there is no moon. This is a grid puzzle in
fifteen screens, about climbing down after it and catching it full. Something waits at the bottom.
Its workshop lets you make more screens, and send them to friends.

It's a web page of HTML and SVG, written in Stet. Stet's pages are experimental, and this one has
been tried only in Chromium.

    stet run --watch    # serves it, and needs Node 22.15 or later
    stet prove          # proves the claims
    stet test           # runs the tests, most of the page's in Chromium
    stet test --scripts # also looks at and listens to the built site, and needs Python 3.10
    stet release        # writes the site to site/dist

## Playing

The arrows or WASD step and climb, and Space waits. Z undoes, Y redoes, R restarts and H gives a
hint. There are buttons for all of those, and a slider that rewinds. Any screen can be chosen from
Screens, whose pictures show ropes as thin lines.

A Latin letter works wherever it is on the keyboard. A letter of any other alphabet does what the key
in its place on a US keyboard does.

A key does one thing. A button that you reach by Tab takes Space, and the slider takes the arrows.
Those keys play again once you click, close a dialog, or move by an arrow or a letter, or the button
goes away. An undo or a refused move doesn't count. A button that has just been disabled keeps Space,
so one press too many on Undo loses nothing. A card that takes the focus by itself takes only Enter.

Restart only rewinds, so Undo doesn't take it back. Redo or the slider does, until your next move.

When a chase is lost, "Take it back" has the focus, and goes back one move. If the cheese can't be
caught from there, the card also offers "Back to move N", the last move from which it can. Both only
rewind, so Redo still leads to the fall.

The dial speaks only of ledges that the screen has. It says when the solid ones vanish, or else when
the others appear, or with no ledges at all, when the cheese is next full.

The trail shows where the cheese goes if you only wait. If that would drop you off the screen, it
goes on as if you were gone. It ends in a ring where the cheese next turns full, or falls into your
arms. If the cheese would leave the screen first, it runs to the bottom and has no ring.

## Saving

A reload comes back to that tab's own screen and night, or made screen, whatever other tabs did. A new
tab opens on the one that was last chosen or played, in any tab. A move, or going back or on through a
chase, counts as playing, and a reload doesn't.

The browser remembers your fewest moves on each screen, and whether you muted the sound. It also keeps
each screen's chase, with its undo and redo. If two tabs play one screen, the chase that changed last is
kept. A won chase isn't kept, so however you leave a catch, that screen begins again. Choosing the
screen and night in play isn't leaving.

If the storage is full, your changes wait in their tab, and are lost if it's reloaded or closed. Once
there's room, the tab's next save of any kind takes along all its screens, bests and chases. The notice
that a save failed lies over the foot of the window until it's dismissed, and moves nothing.

**If two tabs changed the same screen, a change that's waiting gives way to one that's been saved.**
That goes for an edit, a title, a deletion and a chase. Of two bests, the better is kept.

This must always hold:

- Once there's room, your work is saved, and no tab's save loses another tab's work on a different screen.
  A browser has no lock on its storage, so that excepts two tabs' saves within a few milliseconds.

## Another night

After a catch on one of the fifteen, "Another night" plays that screen again, with the cheese starting
one phase later. The screen as it's listed is night 1, and after night 6 comes night 1 again. A night
that can't be won, or that would start with a stone in the air, is skipped, and the others keep their
numbers. That leaves 70: screens 5, 10, 11 and 12 skip nights 2 to 4, and screen 14 skips 3 to 5. Screen
15 has no other night, and so no button.

- A later night says "Night 2.", or its own number, in place of the lesson. Par, the star, the dial,
  the trail, hints and Remix all go by the night in play.
- Each night keeps its own chase, and a reload comes back to the night in play. So does leaving a made
  screen that's deleted or no longer ready. A saved night that can't be played gives night 1.
- No best is kept for a later night. Screens and the ending count only night 1.
- "Go on down" and Screens always lead to night 1, even of the screen in play.

These must always hold:

- Every night that can be played can be won, and starts with you and the stones at rest.
- Nothing done on one night changes another night's chase, or any best but night 1's own.
- Night 1 of each screen plays as if there were no other nights.

## The workshop

Screens also lists "Your screens", which you can play, edit, or delete after confirming. "New screen"
opens the workshop on a bare floor. "Remix" opens it on a copy of the start of the screen in play,
which in the workshop is the one being edited.

**Making.** Choose a tool, and click, touch or drag on the picture. Or move the cursor with the arrows
or WASD, paint with Space or Enter, and choose tools with 1 to 9. Z undoes and Y redoes.

- A square holds one thing. You and Cheese move that piece and leave air. Painting over a piece is
  refused, and so is a fifth stone.
- While a piece is dragged over the other piece or off the picture, it shows where it began. A drag that
  ends there changes nothing.
- You set the cheese's phase and heading, and a title of up to 30 characters. A blank one shows as
  "Untitled". A character is a Unicode code point, so 🧀 is one, and a flag is two.
- Undo and Redo cover every edit but the title's, even after Play, until you reload or edit another
  screen. A drag is one edit, and one that changes nothing is none. If another tab edits the same
  screen, this one follows it, and its Undo starts again from there.
- Every edit is saved, ready or not. If that fails, the workshop says so until a save works, above any
  other message.

**The verdict** is "Checking…" until it's known, and then the first of these that applies:

1. "You would fall at the start." That includes standing on a stone that would.
2. "A stone would fall at the start." The cheese may.
3. "It can be caught in N moves." N is the fewest, and is its par. Only then is the screen *ready*.
4. "Too tangled to check." There are more than 200,000 positions, and no catch in the nearest 200,000.
5. "It can't be caught."

A made screen's searches run in a web worker. If its script can't be fetched, they wait until it can.

**Playing.** Play and "Copy link" need a ready screen, and choosing any other opens the workshop. A made
screen plays like the fifteen, with Edit in place of "Go on down", and never counts toward the ending.
A reload, even in the workshop, comes back to the screen that its tab last played. If that's no longer
ready, or you delete it, you return to the one of the fifteen that you were last on.

Hints stop at 200,000 positions too. Past that, "The rock is silent.", and "Back to move N" is left out.
If only the search for N passes the limit, the hint still says that it can't be caught from here.

Screens that share a title share nothing else. Renaming keeps a screen's best and chase. Any other edit
starts them afresh, and undoing it brings them back. Painting the screen back as it was doesn't.

**Sharing.** A link holds the whole screen, and the workshop shows it as text too. Opening one checks
its screen afresh. If it's ready, it's played, and added to Your screens unless one there is identical,
title included. Otherwise, or if the link is damaged, the page says "That link has no screen that can
be won.", saves nothing, and opens as usual.

A link ends in `#screen=`, some JSON in URL-safe base64, a dot, and that JSON's CRC-32 in decimal. The
storage's key "screens" has the same JSON for each screen, and rules/sketch.stet describes it. A saved
screen that can't be read is left out of the list.

These must always hold:

- No screen is played or shared unless it can be won in its par under the rules as played, whatever a
  link or the browser's storage holds.
- A link gives back exactly the screen that was shared.
- Dragging a piece changes only the square that it leaves and the one where it ends, or else nothing.
- Nothing done to one screen changes another, or another's best or chase.

## The rules

In each turn you move, then the cheese does, and then you and the stones drop as far as you can.

- The cheese has six phases. It shines in the three round full, and is dark in the other three.
- On a floor, it rolls one square and turns one phase. It reverses at rock, at a stone and at you.
  If it's blocked both ways, it turns on the spot.
- With no floor, it falls one square a turn and keeps its phase, so a long drop holds the light.
- Pale ledges exist only while it shines, and black ones only while it's dark. A ledge is a floor
  and never a wall, so none can close on you.
- You catch it by sharing its square while it's full. In any other phase, it's solid.
- You can shove one stone and climb ropes, but can't jump. A move that can't be made takes no turn.
- The chase is lost if you or the cheese drop off the screen, and undo takes that back too.
  If you both do, the card says "You fell."

Whether the cheese rolls or falls is settled before you move. That's why the warning on a ledge is
right whichever move you choose.

## Known faults

REVIEWS.md has the steps for these. Its other bugs have been fixed.

- No notice says that a chase isn't being saved.
- A tab doesn't follow another's chase on the same screen, so one key in an old tab replaces a longer one.
- A reload while a link is being checked loses the link.
- Remix at The Bottom can copy a made screen as it was before its latest edits.
- Pasting emoji over a full title can cut them short, and adding to the front of a long title drops its end.
- Backspace in the Link field undoes the last edit.
- Thai letters on the number row and Persian digits choose no tool, and in Hebrew the W key doesn't climb.
- Stones that swap places count as a new position, so a screen can be "Too tangled" sooner than it need be.
- A damaged screen in the storage is erased by the next save of any screen.

## What's proved

**Winning**

- **Each of the fifteen can be won, on every night that can be played.** The proof plays a solution to
  each, by the same rules as the page.
- **Each of those nights starts with you and the stones at rest.**
- **A night is its screen with only the cheese's phase moved on,** by one for each night after the
  first. The next night is the next that isn't skipped, or else night 1.
- **Any made screen that's played or shared can be won in its par,** from a start where neither you nor
  a stone would fall. That's checked each time a screen is judged, by playing the route that was found.
- It's only tested that the search finds a route whenever there is one, and the shortest. So par could
  be too high, or a night or a made screen wrongly called hopeless, without breaking a proof. It's
  tested that just the right nights are skipped.

**A turn**

- **The cheese goes just where the rules say.** Rock and stones block it, and so do you, unless it
  would reach you full. With a floor under it, or something that blocks it, it turns one phase and
  rolls one square. It reverses if it's blocked ahead, and turns on the spot if it's blocked both ways.
  Otherwise it keeps its phase and heading, and drops one square unless your move has just blocked it.
  If you step into it while it's full, it stays where it is.
- **So do you and the stones.** A move is one step at most, and shoves one stone one square at most.
  Then you and the stones go straight down, through nothing, until each has landed or left the
  screen. A rope stops you, and not a stone. No stone is made or lost.
- A move is refused exactly when the rules forbid it. Waiting is always allowed until the chase is
  over, and no move is allowed after that. Every turn comes to an end.
- A cheese is only ever caught full.
- A pale ledge is a floor exactly while the cheese shines, and a black one exactly while it's dark.
- In any chase, nothing on the screen is ever inside rock or inside a stone.

**Warnings**

- **The forecast is exact.** Whichever move you make, a ledge that's forecast to vanish, appear or stay
  as it is does so, and no other floor of the cliff changes. The count of rolls until the light
  changes is right too.
- **The dial tells the truth.** It never names a shade of ledge that the screen hasn't got, and during
  a chase it always names the solid shade if the screen has it. What it promises happens on just the
  roll that it names, if the chase lasts that long.

**A chase and its records**

- **Undo goes back any distance,** even after a fall, to just the position that was there. Undo goes
  back one move, Redo goes on one, and Restart goes to the start. None of those loses a move, and nor
  does a hint. A new move replaces only the moves that were undone.
- **The page plays by the rules.** A chase begins at the start of the chosen screen and night, and
  each move adds one turn to it. Replaying a chase's moves gives back the same chase, and no saved moves
  can give one that breaks the rules.
- **A catch on a later night is never recorded as a best.**
- **Each night and each made screen has its own name in the storage,** even if titles match.
- **Joining a tab's waiting screens and chases to the saved ones undoes nothing that another tab saved
  or deleted,** and keeps every other change that was waiting. Of two bests, it keeps the better.

**The workshop**

- **Painting a square changes only that square,** and the one that a piece leaves. It's refused
  exactly when it would cover a piece or add a fifth stone.
- Every made screen, however it arrived, has one of you, one cheese, up to four stones, and nothing
  that overlaps. When it's played, they start where they were painted.
- A screen is judged to have a fall at the start exactly when you or a stone would fall. Which of you
  the verdict names is only tested.
- **A link's text gives back exactly its screen,** title included, and so does the form that's saved.

### Where the proofs stop

- **Saving and loading are only tested.** No proof says that a best, a chase or a screen is saved, that
  it's kept under the right name and leaves the others alone, that the join is given the right values,
  or that a reload comes back to the right place. Nor does one follow a link through the address bar.
- **So is all that you see and press:** the picture, the words of the dial and the verdict, and what
  each key, button, click and drag does. That includes the few lines that pass a move or a choice of
  screen on to the proved code. The proofs about the page rely on Stet's experimental model of one.
- **The page remembers verdicts.** It's only tested that the one it uses is for the screen as it is
  now, and so that Play and "Copy link" give your latest edit.
- Reading the fifteen from their pictures is only tested, and so is which kind of rock, rope or ledge
  each tool makes.
- The proofs don't rule out a crash. That's tested, by making every move from every position that can
  be reached on any night of the fifteen, and by searching generated screens.
- The rules of a turn are proved from any position in which nothing overlaps. Every screen is proved
  to start that way, and every move to keep it so.
- Those rules are stated apart from the code, in rules/rulebook.stet. Both use the same helpers for
  which way is left or down, what's in a square and which phases shine, so those have claims of
  their own.

## What's only tested

- Each night's par and hints, against a second, plainer search, and that doing what a hint says leads
  to a catch. The cheese's trail and ring, and the reason that's given for a refused move, are tried
  from every position that can be reached.
- The N of "Back to move N", after each of the first nights' 3,208 fatal moves, each reached by a
  shortest route, and after random detours on any night.
- Which night each button and a reload lead to, and that older saves open. One screen's six chases and
  its best are compared with a plain model, through random play, and two tabs play two nights at once.
  So are the places that two tabs reload to, and the one that a new tab opens on.
- The picture, at each move of each screen's solution: that the ledges' pixels show what happens to
  them next, that the pieces are in their squares, and that the earlier chasers show only in the
  dark, facing the cheese.
- That the eight colors differ, and that cracks and ledges stand out. For four turns of each screen,
  test/seen_and_heard.py checks that the scene's real pixels keep to those colors and show the ledges.
- That no piece covers a ledge, and that the scene and the buttons fit together in windows from 320
  by 480 up, either way round. That the card for a catch or a lost chase fits in the scene there, and
  that the "couldn't be saved" notice moves nothing.
- The ropes in the pictures under Screens.
- Each key and each button that plays, that a held key makes one move, and that a chase of 32 moves
  can be retraced from a fall.
- That a key does one thing on each control that Tab reaches, and plays again afterward. The script
  tries the letter keys in Russian, Greek, Arabic, Thai and Hindi.
- Saving, including each screen's chase, and the ending. One test plays all fifteen screens by the
  keyboard.
- That two tabs lose none of their work while the storage fills and empties at random, against a plain
  model, and which change wins when both changed one screen. The script fills the browser's real storage.
- That nothing in the workshop hides the warning of an unsaved screen, and that it fits beside a message.
- That no won chase is kept while you're elsewhere, which is checked after every event of every page test.
- The workshop's tools, drags, keys, undo, title and verdicts, by mouse, finger and keyboard, in two
  tabs at once, and in windows from 320 by 480 up. Two screens' bests and chases are compared with a
  plain model, through random edits, plays and reloads. So is what a random drag of a piece changes.
- That a search stops at just its limit, and that no answer shows after things have changed. The
  script checks that the longest searches don't freeze the page, that the workshop's picture keeps to
  the eight colors, and that 1,102 edits can be undone.
- That a link that's cut short, or loses or changes a letter, gives no other screen.
- The notes, that Mute silences them, and that only cracked ledges tremble.

Nothing checks the other animations.

## The code

| In site/src | What it has |
|-|-|
| rules/ | The game, with no page in it. Start at turn.stet, whose claims refer to rulebook.stet. The levels are in screens.stet, and their nights in nights.stet |
| art/ | Pixel art in eight colors, traced into SVG paths |
| game.stet, course.stet, ending.stet, progress.stet | What the page knows and saves of a chase |
| saving.stet | Saving what was waiting for room, which rules/merging.stet joins to what other tabs saved |
| workshop.stet, shelf.stet, checks.stet, links.stet | Editing, saving, judging and sharing made screens |
| places.stet | Going between the chase, the workshop and the bottom |
| commands.stet, workshop_keys.stet, notices.stet, sound.stet | Its keys, its messages and its beeps |
| app.stet, views/ | What it shows |

The page uses Stet's look, dialogs, toasts and shortcuts, and the workshop uses extra/undo. A chase
leaves extra/undo, which goes one step at a time, because the slider and the hints need the whole
history, and its claims are proved here. The page leaves the icons too, since their smooth strokes
don't suit the pixels, and extra/gestures, which pans and zooms where the workshop paints.
