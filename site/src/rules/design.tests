import ./cliff { all_spots }
import ./painting { Dab, at, painted }
import ./screens { screens }

test "a new screen is a floor, with you and a full cheese that's heading left" {
  expect bare_floor.phase == :full and bare_floor.heading == :left
  for spot in all_spots {
    expect bare_floor.at(spot) == match (spot.x + 1, spot.y + 1) {
      (2, 9) => :chaser
      (13, 9) => :cheese
      (_, 10) => :rock
      else => :air
    }
  }
}

test "a copy of any of the fifteen is laid out just as it was" {
  layout = screens[each(0..screens.size)].layout
  expect Design.copied(layout).layout() == layout
}

test "a piece replaces what it's moved onto, and leaves air" {
  piece = each(Thing.chaser, Thing.cheese)
  var design = bare_floor
  expect design.paint(at(5, 10), piece) is none and design.paint(at(1, 1), piece) is none
  expect design.at(at(5, 10)) == :air and design.spots_with(piece) == [at(1, 1)]
}

test "nothing else can be painted over a piece" {
  thing = each(Thing.all)
  var design = bare_floor
  expect design.paint(at(2, 9), thing) == if thing == :chaser { none } else { some(:covers_chaser) }
  expect design.paint(at(13, 9), thing)
    == if thing == :cheese { none } else { some(:covers_cheese) }
  expect design == bare_floor
}

test "a fifth stone is refused until one of the four has gone" {
  var design = bare_floor
  for column in [3, 4, 5, 6, 6] { expect design.paint(at(column, 9), :stone) is none }
  expect design.paint(at(7, 9), :stone) == :too_many_stones and design.at(at(7, 9)) == :air
  expect design.paint(at(3, 9), :rope) is none and design.paint(at(7, 9), :stone) is none
}

test "whatever is painted, nothing overlaps, and the layout shows all of it" (dabs: List<Dab>) {
  design = painted(dabs)
  layout = design.layout()
  expect layout.start.is_sound(layout.cliff) and Design.copied(layout) == design
}

test "a drag in any direction leaves no gap, and ends where the pointer is" {
  from = at(6, 4)
  expect squares_toward(from, at(2, 3)) == [at(5, 4), at(4, 4), at(3, 3), at(2, 3)]
  for to in all_spots {
    var last = from
    for spot in squares_toward(from, to) {
      expect max((spot.x - last.x).abs(), (spot.y - last.y).abs()) == 1
      last = spot
    }

    expect last == to
  }
}
