# Reviews

## 2027-01-08, at ed7d83f

Four small bugs, all in the page. I found none in the rules of a turn, the pars or the links.
L and R are steps, a dot is a wait, and each case starts with nothing saved.

### What I tried

All of it was on the built site, in Chromium.

- A second model of the rules and the search, written for this review. It agrees with the page on the
  par of all 76 nights, on the 14 that are skipped, and on 120 random screens opened by link. Each
  that can be won was played to its catch, after some random moves.
- 1,200 random moves, undos, redos, restarts, reloads, catches and changes of screen and night, against
  a model of each night's chase and best. A chase of 3,000 moves stays quick, and survives a reload.
- Two tabs, a full storage, the browser's Back, a damaged link, odd titles through a link, drags off
  the picture, Caps Lock, keys under a dialog, double clicks and taps, and small windows.

### Bugs, worst first

1. **With a second tab, a reload leaves the night in play.** Catch screen 1 by `..RRRRRR`, press
   "Another night", and play `RR`. Open a friend's link in a new tab, or choose screen 7 there, and
   close that tab. In the first, play `R` and reload.
   - Right: night 2 of screen 1, at move 3. README.md says that a reload comes back to the night in
     play, and to the screen that was last played.
   - Seen: the closed tab's screen, at move 0, though no move was ever made on it. Screens gives only
     night 1, so the player has to win each earlier night again to get back to their chase.
   - Choosing the screen again doesn't help. Be on screen 3, choose screen 7 in another tab and close
     it, choose screen 3 in the first, play `.L` and reload: it's screen 7.
2. **"Copy link" takes away the warning that a screen isn't saved.** Fill the storage, press "New
   screen", dismiss the page's notice, and paint rock at column 5, row 3. The workshop says "Your edits
   couldn't be saved, so a reload will lose them." Press "Copy link".
   - Right: the warning stays. README.md says that "the workshop says so until a save works".
   - Seen: just "The link is copied.", which doesn't time out. Nothing on the page says that the screen
     is unsaved, and after a reload Your screens is empty. A refused paint hides those words too.
3. **A title that fits is cut short when it's pasted over a full one.** In the workshop, type 30 x's as
   the title, select them all, and paste twenty 🧀.
   - Right: all twenty, as when they're pasted into an empty field. README.md allows 30 characters,
     and says that 🧀 is one.
   - Seen: fifteen.
4. **A won chase is kept if you leave it for The Bottom.** Catch screen 15 by `...LLRRRLLLLLL`, press
   "Go on down", and then choose screen 15 under Screens.
   - Right: move 0. README.md says "if you leave or reload at the catch, that screen begins again".
   - Seen: move 14, with the "Caught it full!" card. Screen 1 does the same, if you choose The Bottom
     at its catch and come back.

### For the owner to decide

These follow README.md, or aren't ruled out by it, but could hurt a player.

- **One key in an old tab replaces a longer chase.** Play `.R` on screen 9, and go on to move 13 in a
  second tab. The first still shows move 2, even if screen 9 is chosen again. One Undo there saves its
  two moves over the thirteen, without a word. Should a tab follow the newer chase, as the workshop does?
- **Adding to the front of a long title drops its end.** Paste "The " before "Long Way Down the Cliff
  No 2". It's saved as "The Long Way Down the Cliff No", and Ctrl+Z doesn't bring the 2 back.
- **Backspace in the workshop's read-only Link field undoes the last edit.** Redo brings it back.
- README.md's two questions stand. The 14 skipped nights really can't be won, and a remix of screen
  10's night 2 does open as "A stone would fall at the start."

## 2027-01-08, again, at 49fff61

Four more bugs, all in the page. The first loses work, but only once the storage has been full.
The code hasn't changed since the review above, so its four are still open. Each case starts with
nothing saved. To fill the storage, I wrote a long text under a key of my own.

### What I tried

All of it was on the built site, in Chromium, where the review above didn't look.

- What happens after a save fails, in one tab and in two. Storage that's blocked or damaged, a page
  that's served without HTTPS, a worker that can't be fetched, and a page that Back brings out of the cache.
- Drags of a piece that end badly, by mouse and finger. The tool keys on other keyboards, a title typed
  through an input method, and the slider as screens change and in mid-drag.
- Links with a query, percent signs or a stray dot, under a dialog, and after the last screen played
  was deleted. 300 made screens, a screen full of earlier chasers, and the count behind "Too tangled".
- Double clicks and taps whose second half lands on another button, such as the one that confirms
  Delete. The ending's keys, forced colors and text at twice the size.

### Bugs, worst first

1. **After a failed save, a tab can stop saving for good, even when there's room again.** Have three
   made screens, fill the storage, press "New screen" and paint a rock. To make room, delete two of
   the old screens in a second tab, and close it. Paint another rock in the first, and reload.
   - Right: the new screen is saved, as it is if the two are deleted in the first tab. README.md says
     that "Every edit is saved", and there's room for this one.
   - Seen: the workshop still says "Your edits couldn't be saved", and still lists the two deleted
     screens. After the reload, the new screen is gone. Emptying my key doesn't help either.
   - Chases are lost too, and with no warning. Fill the storage, play `..` on screen 1, and free it.
     Play `.L` on screen 3 in a second tab, and close it. In the first, choose screen 2, play `..RRR`
     and reload. It should be move 5, and it's move 0. No notice was ever shown.
   - So are bests. Catch screen 1 while the storage is full, free it, and catch screen 2 in a second
     tab. "Go on down" in the first saves neither its place nor its best.
2. **A piece that's dropped on the other piece erases a square that it only passed over.** Press "New
   screen", and paint rock at column 12, row 9. Choose You, drag along row 9 from column 2 to the
   cheese in column 13, and let go.
   - Right: the rock stays. README.md says that a drag of a piece "changes only the square where it
     ends", and that painting over a piece is refused.
   - Seen: "The cheese is there. Move it first.", as if nothing had changed, but the rock is gone and
     you're in its square. Dragging You off the foot of the picture likewise takes a square out of the
     floor. Undo brings either back.
3. **Remix at The Bottom copies an old version of a made screen.** Catch screen 15 by
   `...LLRRRLLLLLL`, so that The Bottom is open. Play a made screen with a bare floor, press Edit, and
   paint rock along row 3 from column 3 to 9. Choose The Bottom under Screens, and then Remix.
   - Right: a copy of the screen as it is, with the seven rocks, or of one of the fifteen.
   - Seen: a copy with its title and none of the seven, which matches no screen in the list.
4. **On a Thai keyboard, the letters on the number row don't choose tools.** In the workshop, press the
   key in 4's place, which types ภ.
   - Right: Black ledge. README.md says that a letter of another alphabet "does what the key in its
     place on a US keyboard does", and that 1 to 9 choose tools.
   - Seen: nothing, and the same for ถ and ค, in the places of 5 and 8.

### For the owner to decide

- **Nothing says that a chase isn't being saved.** With the storage full, play `..RR` and reload: it's
  move 0, and no notice came. progress.stet means that, but README.md speaks of "The notice that says
  so". Should the first move that isn't saved show it?
- **A reload while a link is being checked loses the link.** It leaves the address bar at once. If the
  worker can't be fetched, the page stays at "Checking…", and a reload then opens screen 1, with
  nothing added and nothing said.
- **Should stones that swap places count as a new position?** They do, and so do the columns that lost
  stones fell down. This screen, with the cheese full and heading right, has 81,919 positions that a
  player could tell apart, and no catch. The search counts 246,697, so it's "Too tangled to check."

      C.#...........
      ##############
      ..............
      .|...|........
      o|o@.|o.......
      #|###|##.#####
      .|...|........
      .|...|........
      .|..o|........
      ##########...#

- **A damaged screen can be erased, and not just left out of the list.** Change a saved screen's phase
  to "blue", and press "New screen": its entry leaves the key "screens".
- **Some keyboards lack a key, though README.md doesn't promise it.** In Hebrew, the key in W's place
  types an apostrophe, and doesn't climb. A Persian ۴ chooses no tool.
