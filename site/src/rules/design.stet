// A screen as its maker paints it, with one thing in each square.
import ./cliff { Cliff, Side, Spot, Tile, columns, rows }
import ./layout { Layout }
import ./phase { Phase }
import ./position { Cheese, Position }

pub const max_stones = 4

// `mark` stands for the thing in a save or a link.
pub table Thing | label: Str       | mark: u8 | tile: Tile {
  air           | "Air"            | '.'      | :air
  rock          | "Rock"           | '#'      | :rock
  pale_ledge    | "Pale ledge"     | '='      | :ledge(:pale)
  black_ledge   | "Black ledge"    | '~'      | :ledge(:black)
  rope          | "Rope"           | '|'      | :rope
  watcher       | "Earlier chaser" | '&'      | :rock
  stone         | "Stone"          | 'o'      | :air
  chaser        | "You"            | '@'      | :air
  cheese        | "Cheese"         | 'C'      | :air
}

pub fn Thing.is_piece(self) -> Bool { self is :chaser | :cheese }

pub type Refusal = covers_chaser | covers_cheese | too_many_stones

// The squares are listed a row at a time. The phase and the heading are the cheese's.
pub type Design { pub readonly squares: List<Thing>, pub phase: Phase, pub heading: Side }
  claim @squares.size == columns * rows
  claim @squares.count(thing => thing == :chaser) == 1
  claim @squares.count(thing => thing == :cheese) == 1
  claim @squares.count(thing => thing == :stone) <= 4

pub fn Design.of(squares: [Thing], phase: Phase, heading: Side) -> Design? {
  is_valid = squares.size == columns * rows
    and squares.count(thing => thing == :chaser) == 1
    and squares.count(thing => thing == :cheese) == 1
    and squares.count(thing => thing == :stone) <= max_stones
  if is_valid { Design { squares, phase, heading } } else { none }
}

// A copy of one of the program's own screens.
pub fn Design.copied(layout: Layout) -> Design {
  squares = List.filled_by(columns * rows, i => thing_in(layout, spot_of(i)))
  Design.of(squares, layout.start.cheese.phase, layout.start.cheese.heading)
    else panic("the workshop couldn't have made that screen")
}

fn thing_in(layout: Layout, spot: Spot) -> Thing {
  if spot == layout.start.chaser { return :chaser }
  if spot == layout.start.cheese.spot { return :cheese }
  if layout.start.has_stone(spot) { return :stone }
  match layout.cliff.tile(spot) {
    :air => :air
    :rock => if layout.watchers.has(spot) { :watcher } else { :rock }
    :rope => :rope
    :ledge(:pale) => :pale_ledge
    :ledge(:black) => :black_ledge
  }
}

pub const bare_floor: Design = Design.copied(Layout(:full, """
  ..............
  ..............
  ..............
  ..............
  ..............
  ..............
  ..............
  ..............
  .@..........<.
  ##############
  """))

fn index_of(spot: Spot) -> Int { spot.y * columns + spot.x }
fn spot_of(index: Int) -> Spot { Spot { x: index % columns, y: index / columns } }

pub fn Design.at(self, spot: Spot) -> Thing {
  require spot.is_on_screen()

  @squares[index_of(spot)]
}

// Returns the reason if it's refused. A piece moves, and leaves air where it was.
pub fn Design.paint(edit self, spot: Spot, thing: Thing) -> Refusal? {
  require spot.is_on_screen()
  spec before = old @squares
  spec covered = before[index_of(spot)]
  spec is_fifth_stone = thing == :stone and before.count(other => other == :stone) == 4
  claim (result is not none) == (covered != thing and (covered.is_piece() or is_fifth_stone))
  claim @phase == old @phase and @heading == old @heading
  claim if result is not none {
    @squares == before
  } else {
    every i in 0..before.size {
      @squares[i]
        == if i == index_of(spot) {
          thing
        } else if thing.is_piece() and before[i] == thing {
          :air
        } else {
          before[i]
        }
    }
  }

  there = @at(spot)
  if there == thing { return none }
  if there == :chaser { return :covers_chaser }
  if there == :cheese { return :covers_cheese }
  if thing == :stone and @squares.count(other => other == :stone) == max_stones {
    return :too_many_stones
  }

  if thing.is_piece() { @squares[@find(thing)] = :air }
  @squares[index_of(spot)] = thing
  none
}

fn Design.find(self, piece: Thing) -> Int {
  @squares.find(piece) else panic("a design has both pieces")
}

fn Design.spots_with(self, thing: Thing) -> List<Spot> {
  claim result.size == @squares.count(other => other == thing)
  claim every i in 0..@squares.size { @squares[i] != thing or result.has(spot_of(i)) }
  claim every spot in result { spot.is_on_screen() and @squares[index_of(spot)] == thing }
  claim every i in 0..result.size {
    every j in 0..i { result[i] != result[j] }
  }

  var spots = List<Spot>()
  for i, other in @squares {
    invariant every spot in spots { spot.is_on_screen() and index_of(spot) < i }

    if other == thing { spots.push(spot_of(i)) }
  }

  spots
}

// The cliff and the start have just what was painted, where it was painted.
pub spec fn Design.depicts(self, cliff: Cliff, start: Position) -> Bool {
  cliff.tiles == @squares.map(thing => thing.tile)
    and start.cheese.phase == @phase
    and start.cheese.heading == @heading
    and start.stones.size == @squares.count(thing => thing == :stone)
    and every i in 0..@squares.size {
      match @squares[i] {
        :chaser => start.chaser == spot_of(i)
        :cheese => start.cheese.spot == spot_of(i)
        :stone => start.stones.has(spot_of(i))
        else => true
      }
    }
}

pub fn Design.layout(self) -> Layout {
  claim @depicts(result.cliff, result.start)
  claim result.start.is_sound(result.cliff)

  cheese = Cheese { spot: spot_of(@find(:cheese)), heading: @heading, phase: @phase }
  Layout {
    cliff: Cliff { tiles: @squares.map(thing => thing.tile) },
    start: Position { chaser: spot_of(@find(:chaser)), cheese, stones: @spots_with(:stone) },
    watchers: @spots_with(:watcher),
  }
}

// The squares of a straight drag, after its first. A quick hand skips some between two events.
pub fn squares_toward(from: Spot, to: Spot) -> List<Spot> {
  (across, down) = (to.x - from.x, to.y - from.y)
  steps = max(across.abs(), down.abs())
  List.filled_by(steps, i => Spot {
    x: from.x + (2 * across * (i + 1) + steps).floor_div(2 * steps),
    y: from.y + (2 * down * (i + 1) + steps).floor_div(2 * steps),
  })
}
