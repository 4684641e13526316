// Links to made screens. The screen is after the address's #, which a browser sends to no server.
import browser
import router
import widgets/toasts
import ./rules/sketch { Title, link_text, read_link }
import ./rules/verdict { Ready }
import ./whereabouts

const marker = "screen="

var was_refused = false

var origin: Text = window.origin
live home: Text = router.url.cut('#').0

pub fn address(title: Title, ready: Ready) -> Text {
  "{@origin}{@home.cut('?').0}#{marker}{link_text(title, ready)}"
}

// Puts a link on the clipboard.
pub helper copier(link: Str) {
  // The link that was last offered, and whether it was taken.
  var last: (Text, Bool)? = none

  // This is none unless the last offer was of the link as it is now.
  pub live was_copied: Bool? = if @last is some((offered, was_taken)) and offered == link {
    was_taken
  } else {
    none
  }

  pub action offer() {
    restart if running

    offered: Text = link
    @last = (offered, await Clipboard.write(offered))
  }
}

// places.stet checks the screen that this finds, and then plays it or calls `refuse`.
task notice_link {
  restart on router.fragment()

  text = router.fragment().strip_prefix(marker) else return
  whereabouts.set_link(read_link(text))
  @was_refused = whereabouts.link is none

  // Otherwise a reload would open the link again, even after its screen was deleted.
  router.replace(Href.on_this_site(@home) else "/")
}

pub fn refuse() {
  whereabouts.set_link(none)
  @was_refused = true
}

// The toast goes if this is stopped, so it's never taken to be about a later link.
task tell_of_refusal {
  run while @was_refused

  words = "That link has no screen that can be won."
  _ = await toasts.show_with_button(words, "OK", kind: :error, duration: 0s)
  @was_refused = false
}
