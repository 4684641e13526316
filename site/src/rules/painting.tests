// Helpers for the tests that make screens.
import codec
import crc
import json
import ./cliff { Side, Spot, all_spots }
import ./design { Design, Thing, bare_floor }
import ./phase { Phase }
import ./sketch { Sketch }

// The square in this column and row, counted from 1 as a player would.
pub fn at(column: Int, row: Int) -> Spot { Spot { x: column - 1, y: row - 1 } }

pub type Dab = paint(square: u8, thing: Thing) | turn(phase: Phase, heading: Side)

// Squares are counted from the bottom, where a dab is likelier to matter.
pub fn painted(dabs: [Dab]) -> Design {
  var made = bare_floor
  for dab in dabs {
    match dab {
      :paint(square, thing) =>
        _ = made.paint(all_spots[(-1 - Int(square)).floor_mod(all_spots.size)], thing)
      :turn(phase, heading) => {
        made.phase = phase
        made.heading = heading
      }
    }
  }

  made
}

// A well-formed link's text, made by hand, for a screen that needn't be ready.
pub fn forged_link(sketch: Sketch) -> Text {
  written = json.encode(sketch)
  "{codec.base64_url(written)}.{crc.crc32(0, written)}"
}
