// The screens of the cliff, from the top down. layout.stet explains the pictures.
import ./layout { Layout }
import ./turn { Move, moves_of }

// `solution` is one of the shortest ways to a catch.
pub data Screen { title: Text, lesson: Text, layout: Layout, solution: List<Move> }

pub const screens: List<Screen> = [
  Screen {
    title: "Over the Edge",
    lesson: "The village rolled its cheese over the edge, and now there is no moon. Each step or"
      + " wait rolls it one square, and turns it one phase. Meet it when it's full.",
    layout: Layout(:full, """
      ..............
      ..............
      ..............
      ....@.........
      ######..<.....
      ##&######....#
      #########....#
      #####&########
      ###########&##
      ##############
      """),
    solution: moves_of("RRRRRR.."),
  },
  Screen {
    title: "Pale Ledges",
    lesson: "It waned, and slipped out of your arms. Pale ledges exist only while it shines. The"
      + " dots on a ledge count the rolls that it has left.",
    layout: Layout(:waning_gibbous, """
      #...........#&
      #............#
      #.@..........#
      ####===#===..#
      ###..........#
      #&#..........#
      ##.....##.>..#
      ##......######
      &#.......####&
      #.........####
      """),
    solution: moves_of("..RRRRR.R.R"),
  },
  Screen {
    title: "Black Ledges",
    lesson: "Black ledges exist only while the cheese is dark. You can step onto a ledge on the"
      + " very move that it appears.",
    layout: Layout(:full, """
      &##..........#
      #..........@.#
      #..~~===~~~##&
      #...........##
      #...........##
      ##.###.......#
      ##..####.....#
      ##...<.#.....#
      #&######....#&
      #######.....##
      """),
    solution: moves_of(".LLLL.LLLLLR"),
  },
  Screen {
    title: "Other People's Ropes",
    lesson: "Somebody left ropes. You grab one as you pass, and can climb up and down it. Nobody"
      + " came back for them.",
    layout: Layout(:full, """
      ##..........#&
      #............#
      #.@|..|......#
      ###|..|==....#
      #&#|..|..#.>.#
      ##.|..|..#####
      #..|..|..#&###
      #...~~....####
      #..........##&
      ##.........###
      """),
    solution: moves_of(".RRRR..UUUURRR..RR"),
  },
  Screen {
    title: "The Long Drop",
    lesson: "Falling leaves its phase unchanged. For as long as the cheese drops, the light"
      + " holds.",
    layout: Layout(:waxing_gibbous, """
      #........####&
      #@.......#..<#
      ##=======#.###
      &#.........###
      #..........###
      #..........###
      #..........##&
      #............#
      #.......#....#
      &#......######
      """),
    solution: moves_of("...RRRRRRR.RRR"),
  },
  Screen {
    title: "In Its Way",
    lesson: "It's making for the shaft. The cheese bounces off you as it would off a wall, unless"
      + " it turns full as it arrives.",
    layout: Layout(:waxing_crescent, """
      &#........####
      #......@.|#&##
      #########|####
      ##>......|####
      ###===~~~|####
      ##.......|..#&
      ##.......|...#
      ##.......|...#
      #&#.....#....#
      #########...##
      """),
    solution: moves_of("..RRDDD.L"),
  },
  Screen {
    title: "A Shorter Run",
    lesson: "It always reaches the black ledges in the dark. Shove the stone, and it will turn"
      + " around sooner.",
    layout: Layout(:new_moon, """
      ####........##
      #&#..........#
      ###..........#
      #<...o.@.....#
      #~~########|.#
      #...###&#..|.#
      #....###...|.#
      #~~........|.#
      #.....##===.#&
      &######.....##
      """),
    solution: moves_of(".LLLLLLR"),
  },
  Screen {
    title: "Use Your Head",
    lesson: "Get below the cheese, and it rolls across your head as if you were a floor.",
    layout: Layout(:waxing_crescent, """
      ###.........#&
      #>...........#
      #######|###..#
      ##&##..|..#..#
      ###....|..#..#
      #...@..|..#..#
      #####==|.....#
      ###....|==...#
      &#.......#...#
      #........####&
      """),
    solution: moves_of(".RRR.UU..."),
  },
  Screen {
    title: "The Wrong Foot",
    lesson: "It turns full in the same places every time, and they aren't the places where you"
      + " can be. Put it out of step.",
    layout: Layout(:full, """
      #.........###&
      #@....|.>....#
      ##~~..|======#
      ##....|......#
      ##....|......#
      &#....|..###.#
      #...#####....#
      #....##.######
      #........####&
      &#.........###
      """),
    solution: moves_of(".RRRRRUUUURRR....RRR.LL"),
  },
  Screen {
    title: "A Stepping Stone",
    lesson: "Stones fall through vanished ledges, just as you do. In the right place, one is a"
      + " wall for the cheese and a floor for you.",
    layout: Layout(:waning_gibbous, """
      &##.........#&
      #.....<......#
      #....##@.....#
      #.....######.#
      #............#
      #...o........#
      #..=======~~~#
      #............#
      #...#######..#
      &####...#####&
      """),
    solution: moves_of("..RRRRRLLLLLLLLLLL"),
  },
  Screen {
    title: "Borrowed Dark",
    lesson: "A cheese that falls dark keeps the black ledges in place. You choose which phase it"
      + " falls in.",
    layout: Layout(:waning_gibbous, """
      &###.....#####
      #..........###
      #.@..<.#....#&
      #####==#.....#
      &##..........#
      #............#
      #..~~~~~~~~~.#
      #............#
      &#...........#
      ###.....==...#
      """),
    solution: moves_of(".....RRRRRR...R.R"),
  },
  Screen {
    title: "The Trapdoor",
    lesson: "Five pale ledges are two too many for a rolling cheese. You need it to drop while it"
      + " shines.",
    layout: Layout(:waxing_crescent, """
      #....########&
      #............#
      #..|....o...>#
      #@.|~~######~#
      &#.|.........#
      ##.|.........#
      #####=====####
      #&#.......####
      ##.........##&
      #...........##
      """),
    solution: moves_of(".....RRUUURRRRR..LLLRRRRR...."),
  },
  Screen {
    title: "Juggling",
    lesson: "You fall faster than the cheese does. Get under it, and then get under it again.",
    layout: Layout(:waning_crescent, """
      #..........#&#
      #...........##
      #@<..|......##
      &####|#######&
      #............#
      #..======....#
      #............#
      #..~~~~~~....#
      #............#
      &##########..#
      """),
    solution: moves_of(".RRRRDDRRRR.R..LLLLLLLL"),
  },
  Screen {
    title: "Groundwork",
    lesson: "The cheese will keep, behind its stone. Send down something for yourself to land on,"
      + " and then climb back up.",
    layout: Layout(:full, """
      ##&#.......##&
      ###..........#
      #...........|#
      #...<..o..@.|#
      #.~~====####|#
      #........###|#
      #...........|#
      #..o........|#
      &###########.#
      ##########&#.#
      """),
    solution: moves_of("LLLLLRRRRRRRUUUULLLLLLLL..LL"),
  },
  Screen {
    title: "The Leap",
    lesson: "There's no floor left, so it will have to be caught in the air. Everyone in the rock"
      + " got this far, and stopped to think it over.",
    layout: Layout(:new_moon, """
      &##.......#&##
      #..........###
      #...........#&
      #<...o.@.....#
      #~~#####.....#
      #...........##
      #...........##
      #..======...#&
      #............#
      #..........###
      """),
    solution: moves_of("...LLRRRLLLLLL"),
  },
]
