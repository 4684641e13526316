// A page test can't ask what color an element came out, so these read the style sheet.
import ../rules/cliff { Shade }
import ../rules/forecast { Fate }
import ./ledges { ledge }
import ./looking { pixels_of }
import ./pixels { Color }

const style: Str = embed "../../style.css"

// The red, green and blue of a color, which has to be defined just once.
fn channels(color: Color) -> List<Int> {
  [_, definition] = style.split_text("--{color.name}:").list() else panic("it needs one definition")
  hex = definition.cut(';').0.trim().strip_prefix("#") else panic("it isn't in hex")
  expect hex.size == 6
  List.filled_by(3, i => hex[2 * i..2 * i + 2].parse_digits(16) else panic("it isn't in hex"))
}

// These two are as WCAG defines them. It asks for a contrast of 3 in a picture that means
// something.
fn luminance(color: Color) -> F64 {
  linear = channels(color).map(channel => {
    share = F64(channel) / 255.0
    if share <= 0.04045 { share / 12.92 } else { ((share + 0.055) / 1.055).pow(2.4) }
  })

  0.2126 * linear[0] + 0.7152 * linear[1] + 0.0722 * linear[2]
}

fn contrast(a: Color, b: Color) -> F64 {
  (max(luminance(a), luminance(b)) + 0.05) / (min(luminance(a), luminance(b)) + 0.05)
}

test "there are eight colors, and no two are alike" {
  expect Color.all.size == 8
  (a, b) = (each(Color.all), each(Color.all))
  differences = List.filled_by(3, i => (channels(a)[i] - channels(b)[i]).abs())
  expect a == b or differences.any(difference => difference >= 48)
}

test "each color's pixels are filled with it, and only the ending's eyes are repainted" {
  fills = style.lines().filter(line => line.contains("fill:")).map(line => "{line}")
  expect fills
    == Color.all.map(color => ".fill-{color.name} \{ fill: var(--{color.name}) }")
      + [".risen .eyes path \{ fill: var(--ink) }"]
}

test "the cracks stand out from both kinds of ledge, and every ledge from the night" {
  shade = each(Shade.all)
  body = pixels_of(ledge(shade, :staying, 1))[(3, 1)]
  crack = pixels_of(ledge(shade, :vanishing, 1))[(3, 1)]
  expect contrast(crack, body) >= 3.0

  top = pixels_of(ledge(shade, each(Fate.all), 1))[(1, 0)]
  expect contrast(top, each(Color.night, Color.ink, Color.slate)) >= 3.0
}
