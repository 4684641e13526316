import ./layout { Layout }
import ./phase { Phase }

fn after(phase: Phase, picture: Str, letters: Str) -> Position? {
  drawn = Layout(phase, picture)
  var position = drawn.start
  for move in moves_of(letters) { position = try play(drawn.cliff, position, move) }

  position
}

fn pictured(phase: Phase, picture: Str) -> Position { Layout(phase, picture).start }

test "a step or a wait rolls the cheese one square, and turns it one phase" {
  expect after(:new_moon, "@..>.\n#####", ".") == pictured(:waxing_crescent, "@...>")
  expect after(:waning_crescent, "@..>.\n#####", "R") == pictured(:new_moon, ".@..>")
}

test "the cheese reverses at rock, at a stone and at the chaser" {
  expect after(:full, "@..>#\n#####", ".") == pictured(:waning_gibbous, "@.<")
  expect after(:full, "@..>o\n#####", ".") == pictured(:waning_gibbous, "@.<.o")
  expect after(:full, "...>@\n#####", ".") == pictured(:waning_gibbous, "..<.@")
}

test "a cheese that's hemmed in turns on the spot" {
  expect after(:new_moon, "@>#\n###", ".") == pictured(:waxing_crescent, "@<")
}

test "the cheese falls a square a turn, and keeps its phase until it rolls again" {
  shaft = "@>.\n#..\n#..\n###"
  expect after(:new_moon, shaft, ".") == pictured(:new_moon, "@\n.>")
  expect after(:new_moon, shaft, "..") == pictured(:new_moon, "@\n.\n.>")
  expect after(:new_moon, shaft, "...") == pictured(:waxing_crescent, "@\n.\n..>")
}

test "getting below the cheese ends its fall, and it rolls off the chaser's head" {
  expect after(:new_moon, ".>.\n@..\n###", "R") == pictured(:new_moon, ".>\n.@")
  expect after(:new_moon, ".>.\n@..\n###", "RL") == pictured(:waxing_crescent, "..>\n@")
}

test "stepping into the cheese catches it only if it's full" {
  phase = each(Phase.all)
  outcome = after(phase, "@>.\n###", "R").map(position => position.outcome())
  expect outcome == if phase == :full { some(:caught) } else { none }
}

test "it's caught if it turns full as it rolls in, falls in full, or is fallen on full" {
  expect after(:waxing_gibbous, ">@\n##", ".")?.outcome() == :caught
  expect after(:full, ">\n@\n#", ".")?.outcome() == :caught
  expect after(:waxing_gibbous, "@..\n#..\n#.<\n###", "R")?.outcome() == :caught
}

test "the chaser stands on a cheese that isn't full" {
  expect after(:new_moon, "@..\n#..\n#.<\n###", "R") == pictured(:waxing_crescent, ".\n.@\n.<")
}

test "a ledge that vanishes drops the chaser and a stone at once, and the cheese next turn" {
  (phase, ledges) = each((Phase.waning_gibbous, "====="), (Phase.waxing_crescent, "~~~~~"))
  picture = "@o.>.\n{ledges}\n.....\n#####"
  expect after(phase, picture, ".") == pictured(phase.next(), "....>\n.\n@o")
  expect after(phase, picture, "..") == pictured(phase.next(), ".\n....>\n@o")
}

test "the chaser can step onto a ledge on the turn that it appears, and no sooner" {
  expect after(:waxing_crescent, "@.>.\n#=##", "R") == pictured(:waxing_gibbous, ".@.>")
  expect after(:new_moon, "@.>.\n#=##", "R")?.outcome() == :chaser_fell
}

test "a shoved stone moves one square, and drops into a hole" {
  expect after(:new_moon, "@o.>.\n##.##\n#####", "R") == pictured(:waxing_crescent, ".@..>\n..o")
}

test "a stone can't be shoved into rock, another stone or the cheese" {
  expect after(:full, each("@o#>.", "@oo.>", "@o>..") + "\n#####", "R") is none
}

test "a rope stops the chaser's fall, and can be climbed to its top and no further" {
  picture = "@.#>#\n#.###\n#|\n#|\n#.\n#.\n##"
  expect after(:full, picture, "R")?.chaser == Spot { x: 1, y: 2 }
  expect after(:full, picture, "RD")?.chaser == Spot { x: 1, y: 3 }
  expect after(:full, picture, "RDU")?.chaser == Spot { x: 1, y: 2 }
  expect after(:full, picture, "RDD")?.chaser == Spot { x: 1, y: 5 }
  expect after(:full, picture, "RU") is none
}

test "there's no walking into rock, jumping or digging" {
  expect after(:full, ".....\n#@.>.\n#=###", each("L", "U", "D")) is none
}

test "the chase is over once the cheese has dropped off the screen" {
  expect after(:full, "@>\n#", ".".repeat(9))?.outcome() == :chasing
  expect after(:full, "@>\n#", ".".repeat(10))?.outcome() == :cheese_fell
  expect after(:full, "@>\n#", ".".repeat(11)) is none
}

test "the chaser still drops on the turn that the cheese leaves the screen" {
  landed = after(:full, ".@>\n.#\n.\n#", ".".repeat(9) + "L")
  expect landed?.chaser == Spot { x: 0, y: 2 } and landed?.outcome() == :cheese_fell
}

test "a chaser who rides the cheese off the screen goes with it" {
  expect after(:new_moon, "@\n>", ".".repeat(8))?.chaser == Spot { x: 0, y: 8 }
  expect after(:new_moon, "@\n>", ".".repeat(9))?.outcome() == :chaser_fell
}
