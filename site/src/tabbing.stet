// Which keys belong to a control, because Tab brought the focus to it.
import browser
import widgets/shortcuts { keys_of }

// A button stays here if it's disabled under the focus, so that one Space too many on Undo doesn't
// wait a turn, and replace the moves that were undone.
var reached: Element? = none
var is_tab_down = false

// This listens to the document, since a click in the page's margin counts too.
task follow_focus {
  document.on_keydown(key => @is_tab_down = is_tab(key))
  document.on_focusin(_ => notice_focus())
  document.on_pointerdown(_ => release())

  // When Tab comes in from the browser's own bar, the page only hears it go up.
  document.on_keyup(key => if is_tab(key) {
    @is_tab_down = false
    @reached = document.active_element
  })
}

// With one of these held, Tab switches between windows, and not controls.
fn is_tab(key: KeyboardEvent) -> Bool {
  key.key == "Tab" and not (key.ctrl_key or key.alt_key or key.meta_key)
}

// A card or a dialog moves the focus by itself. Coming back from another window leaves it in place.
fn notice_focus() {
  focused = document.active_element
  @reached = if @is_tab_down or focused == @reached { focused } else { none }
}

pub fn release() {
  @reached = none
  @is_tab_down = false
}

// A key that a control takes mustn't also play.
pub fn takes(key: KeyEvent) -> Bool {
  control = @reached else return false
  if not control.is_connected { return false }
  match keys_of(key) {
    some("space") if control.matches("button") => {
      // With no button left to press, the browser would scroll the page.
      if not control.matches(":focus:enabled") { key.prevent_default() }
      true
    }
    some("left" | "right" | "up" | "down") => control.matches("[type=range]")
    else => false
  }
}
