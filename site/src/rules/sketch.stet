// How a made screen is written down, for the storage or a link. Neither has a verdict or a par,
// since whatever is read back has to be judged afresh. shelf.stet says how these types fit
// with the others that a made screen has.
import codec
import crc
import json { Json }
import unicode
import ./cliff { Side }
import ./design { Design, Thing }
import ./phase { Phase }
import ./verdict { Ready }

pub const max_title_chars = 30

pub type Title = Text where it.char_count() <= max_title_chars

pub fn shown_title(title: Str) -> Text {
  if unicode.trim(title).is_empty() { "Untitled" } else { title }
}

pub data Draft { title: Title, design: Design }

// `squares` has each thing's mark, a row at a time.
pub data Sketch is Json { title: Text, phase: Phase, heading: Side, squares: Text }

spec fn Sketch.spells(self, draft: Draft) -> Bool {
  @title == draft.title
    and @phase == draft.design.phase
    and @heading == draft.design.heading
    and @squares.bytes == draft.design.squares.map(thing => thing.mark)
}

pub fn Draft.sketch(self) -> Sketch {
  claim result.spells(self)

  var squares = ""
  for thing in @design.squares { squares.push(thing.mark) }
  Sketch { title: @title, phase: @design.phase, heading: @design.heading, squares }
}

// It's none unless the workshop could have made it.
pub fn Sketch.draft(self) -> Draft? {
  claim every draft: Draft {
    if @spells(draft) { result == draft }
  }

  var things = List<Thing>()
  for done, mark in @squares.bytes {
    invariant things.size == done and every i in 0..done { things[i].mark == @squares.bytes[i] }

    things.push(try thing_marked(mark))
  }

  prove every draft: Draft {
    if @spells(draft) { things == draft.design.squares }
  }

  Draft { title: try Title.of(@title), design: try Design.of(things, @phase, @heading) }
}

fn thing_marked(mark: u8) -> Thing? {
  claim every thing: Thing { (result == thing) == (thing.mark == mark) }

  Thing.all.first_where(thing => thing.mark == mark)
}

// The part of a link that holds the screen. Its checksum stops damage from making another screen.
pub fn link_text(title: Title, ready: Ready) -> Text {
  written = json.encode(Draft { title, design: ready.design }.sketch())
  "{codec.base64_url(written)}.{crc.crc32(0, written)}"
}

pub fn read_link(text: Str) -> Draft? {
  (body, checksum) = text.cut('.')
  written = try codec.from_base64(body)
  if checksum != "{crc.crc32(0, written)}" { return none }
  (try json.try_decode<Sketch>(try written.utf8())).draft()
}

pub proof fn a_save_gives_back_its_screen(draft: Draft) { claim draft.sketch().draft() == draft }

pub proof fn a_link_gives_back_its_screen(title: Title, ready: Ready) {
  claim read_link(link_text(title, ready)) == Draft { title, design: ready.design }
}
