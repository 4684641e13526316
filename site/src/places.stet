// Takes the player between the chase, the workshop and the bottom.
import ./ending
import ./game
import ./rules/design { Design, bare_floor }
import ./rules/sketch { Draft }
import ./shelf { Id }
import ./workshop

pub live is_playing = not (workshop.is_open or ending.is_showing)

fn leave() {
  workshop.close()
  ending.leave()
}

pub fn go_to_cliff(depth: Int) {
  leave()
  game.enter(depth)
}

pub fn go_to_bottom() {
  if ending.is_showing { return }
  leave()
  ending.begin()
}

pub fn go_to_workshop(id: Id) {
  leave()
  workshop.open(id)
}

pub fn start_new() { go_to_workshop(shelf.add(Draft { title: "", design: bare_floor }).id) }

// In the workshop, the screen in play is the one that's being edited.
pub fn remix() {
  original = workshop.made?.draft()
    else Draft { title: game.screen.title, design: Design.copied(game.screen.layout) }
  go_to_workshop(shelf.add(original).id)
}

// It may have been deleted in another tab.
task leave_deleted_screen {
  run while workshop.is_open and workshop.made is none

  leave()
}
