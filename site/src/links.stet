// Links to made screens. The screen is after the address's #, which a browser sends to no server.
import browser
import router
import widgets/toasts
import ./checks { in_background }
import ./places
import ./rules/sketch { Draft, Title, link_text, read_link }
import ./rules/verdict { Ready, judge }
import ./shelf

const marker = "screen="

// The screen of a link that has been opened, while it's being checked.
var arrived: Draft? = none
var was_refused = false

pub live is_checking = @arrived is not none

var origin: Text = window.origin
live home: Text = router.url.cut('#').0

pub fn address(title: Title, ready: Ready) -> Text {
  "{@origin}{@home.cut('?').0}#{marker}{link_text(title, ready)}"
}

task notice_link {
  restart on router.fragment()

  text = router.fragment().strip_prefix(marker) else return
  @arrived = read_link(text)
  @was_refused = @arrived is none

  // Otherwise a reload would open the link again, even after its screen was deleted.
  router.replace(Href.on_this_site(@home) else "/")
}

task check_link {
  restart on @arrived

  draft = @arrived else return
  found = await in_background(() => judge(draft.design))
  @arrived = none
  @was_refused = found is not :ready(_)
  :ready(ready) = found else return
  made = shelf.all.first_where(other => other.draft() == draft) else shelf.add(draft)
  places.play(:made(made, ready))
}

// The toast goes if this is stopped, so it's never taken to be about a later link.
task tell_of_refusal {
  run while @was_refused

  words = "That link has no screen that can be won."
  _ = await toasts.show_with_button(words, "OK", kind: :error, duration: 0s)
  @was_refused = false
}

pub fn abandon() { @arrived = none }
