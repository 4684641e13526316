// Reads a screen from a picture of it in text.
//
//     #  rock            =  pale ledge     @    the chaser
//     .  air             ~  black ledge    < >  the cheese, and the way that it's rolling
//     |  rope            o  stone          &    rock with an earlier chaser standing in it
import ./cliff { Cliff, Spot, Tile, all_spots, columns, rows }
import ./phase { Phase }
import ./position { Cheese, Position }

pub data Layout { cliff: Cliff, start: Position, watchers: List<Spot> }

table tile_of(mark: u8) -> Tile {
  '#' or '&'                      => :rock
  '|'                             => :rope
  '='                             => :ledge(:pale)
  '~'                             => :ledge(:black)
  '.' or '@' or '<' or '>' or 'o' => :air
  else                            => panic("a picture has an unknown mark")
}

// A picture that's smaller than the screen has air to its right and below it. Pictures are part of
// the source, so a bad one is a bug, and stops the build.
pub fn Layout.new(phase: Phase, picture: Str) -> Layout {
  lines = picture.lines()
  if lines.size > rows or lines.any(line => line.size > columns) { panic("a picture is too large") }
  [chaser] = spots_marked(lines, "@") else panic("a picture needs one chaser")
  [spot] = spots_marked(lines, "<>") else panic("a picture needs one cheese")
  cheese = Cheese { spot, heading: if mark_at(lines, spot) == '<' { :left } else { :right }, phase }

  Layout {
    cliff: Cliff { tiles: all_spots.map(square => tile_of(mark_at(lines, square))) },
    start: Position { chaser, cheese, stones: spots_marked(lines, "o") },
    watchers: spots_marked(lines, "&"),
  }
}

fn mark_at(lines: [Str], spot: Spot) -> u8 {
  line = lines.get(spot.y) else return '.'
  line.bytes.get(spot.x) else '.'
}

fn spots_marked(lines: [Str], marks: Str) -> List<Spot> {
  all_spots.filter(spot => marks.bytes.has(mark_at(lines, spot)))
}
