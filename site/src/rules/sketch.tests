import ./design { bare_floor }
import ./painting { Dab, forged_link, painted }
import ./screens { screens }
import ./verdict { judge }

fn link_to(draft: Draft) -> Text {
  :ready(ready) = judge(draft.design) else panic("it isn't ready")
  link_text(draft.title, ready)
}

const sample = Draft { title: "Сыр & <b>50% #1?", design: bare_floor }

expect ["", " \u{3000}", " a"].map(title => shown_title(title)) == ["Untitled", "Untitled", " a"]

test "any screen reads back as it was written" (title: Text, dabs: List<Dab>) {
  draft = Draft { title: title.first_chars(30), design: painted(dabs) }
  expect read_link(forged_link(draft.sketch())) == draft
}

test "a link gives back its screen, and has nothing that an address would escape" {
  draft = Draft { ..sample, design: Design.copied(screens[each(0..screens.size)].layout) }
  text = link_to(draft)
  expect read_link(text) == draft
  expect text.bytes.all(byte => byte is 'a'..='z' | 'A'..='Z' | '0'..='9' | '-' | '_' | '.')
}

test "a link that's cut short, or loses or changes a letter, never gives another screen" {
  text = link_to(sample)
  for at in 0..text.size {
    expect read_link(text[..at]) is none
    for other in ["", "A", "j", "7"] {
      expect (read_link("{text[..at]}{other}{text[at + 1..]}") else sample) == sample
    }
  }
}

test "a sketch that the workshop couldn't have made isn't read" {
  sketch = sample.sketch()
  rest = sketch.squares[5..]
  expect Sketch { ..sketch, title: "🧀".repeat(30), squares: "oooo.{rest}" }.draft() is not none
  expect Sketch { ..sketch, title: "a".repeat(31) }.draft() is none
  for start in ["ooooo", "@....", "C....", "?....", "é...", "....", "......"] {
    expect Sketch { ..sketch, squares: "{start}{rest}" }.draft() is none
  }

  for piece in ["@", "C"] {
    expect Sketch { ..sketch, squares: sketch.squares.replace(piece, ".") }.draft() is none
  }
}
