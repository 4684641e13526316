# Reviews

## 2027-01-08, at ed7d83f

Four small bugs, all in the page. I found none in the rules of a turn, the pars or the links.
L and R are steps, a dot is a wait, and each case starts with nothing saved.

### What I tried

All of it was on the built site, in Chromium.

- A second model of the rules and the search, written for this review. It agrees with the page on the
  par of all 76 nights, on the 14 that are skipped, and on 120 random screens opened by link. Each
  that can be won was played to its catch, after some random moves.
- 1,200 random moves, undos, redos, restarts, reloads, catches and changes of screen and night, against
  a model of each night's chase and best. A chase of 3,000 moves stays quick, and survives a reload.
- Two tabs, a full storage, the browser's Back, a damaged link, odd titles through a link, drags off
  the picture, Caps Lock, keys under a dialog, double clicks and taps, and small windows.

### Bugs, worst first

1. **With a second tab, a reload leaves the night in play.** Catch screen 1 by `..RRRRRR`, press
   "Another night", and play `RR`. Open a friend's link in a new tab, or choose screen 7 there, and
   close that tab. In the first, play `R` and reload.
   - Right: night 2 of screen 1, at move 3. README.md says that a reload comes back to the night in
     play, and to the screen that was last played.
   - Seen: the closed tab's screen, at move 0, though no move was ever made on it. Screens gives only
     night 1, so the player has to win each earlier night again to get back to their chase.
   - Choosing the screen again doesn't help. Be on screen 3, choose screen 7 in another tab and close
     it, choose screen 3 in the first, play `.L` and reload: it's screen 7.
2. **"Copy link" takes away the warning that a screen isn't saved.** Fill the storage, press "New
   screen", dismiss the page's notice, and paint rock at column 5, row 3. The workshop says "Your edits
   couldn't be saved, so a reload will lose them." Press "Copy link".
   - Right: the warning stays. README.md says that "the workshop says so until a save works".
   - Seen: just "The link is copied.", which doesn't time out. Nothing on the page says that the screen
     is unsaved, and after a reload Your screens is empty. A refused paint hides those words too.
3. **A title that fits is cut short when it's pasted over a full one.** In the workshop, type 30 x's as
   the title, select them all, and paste twenty 🧀.
   - Right: all twenty, as when they're pasted into an empty field. README.md allows 30 characters,
     and says that 🧀 is one.
   - Seen: fifteen.
4. **A won chase is kept if you leave it for The Bottom.** Catch screen 15 by `...LLRRRLLLLLL`, press
   "Go on down", and then choose screen 15 under Screens.
   - Right: move 0. README.md says "if you leave or reload at the catch, that screen begins again".
   - Seen: move 14, with the "Caught it full!" card. Screen 1 does the same, if you choose The Bottom
     at its catch and come back.

### For the owner to decide

These follow README.md, or aren't ruled out by it, but could hurt a player.

- **One key in an old tab replaces a longer chase.** Play `.R` on screen 9, and go on to move 13 in a
  second tab. The first still shows move 2, even if screen 9 is chosen again. One Undo there saves its
  two moves over the thirteen, without a word. Should a tab follow the newer chase, as the workshop does?
- **Adding to the front of a long title drops its end.** Paste "The " before "Long Way Down the Cliff
  No 2". It's saved as "The Long Way Down the Cliff No", and Ctrl+Z doesn't bring the 2 back.
- **Backspace in the workshop's read-only Link field undoes the last edit.** Redo brings it back.
- README.md's two questions stand. The 14 skipped nights really can't be won, and a remix of screen
  10's night 2 does open as "A stone would fall at the start."
