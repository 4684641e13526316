// The screens of the cliff, from the top down. layout.stet explains the pictures.
import ./layout { Layout }
import ./turn { Move, moves_of }

// `solution` is one of the shortest ways to a catch.
pub data Screen { title: Text, lesson: Text, layout: Layout, solution: List<Move> }

pub const screens: List<Screen> = [
  Screen {
    title: "Over the Edge",
    lesson: "The village rolled its cheese over the edge, and now there is no moon. Each step or"
      + " wait rolls it one square, and turns it one phase. Meet it when it's full.",
    layout: Layout(:new_moon, """
      ..............
      ..............
      ..............
      ....@.........
      ######.>......
      ##&######....#
      #########....#
      #####&########
      ###########&##
      ##############
      """),
    solution: moves_of("RRRRRR"),
  },
  Screen {
    title: "Pale Ledges",
    lesson: "It waned, and slipped out of your arms. Pale ledges exist only while it shines. The"
      + " dots on a ledge count the rolls that it has left.",
    layout: Layout(:waning_gibbous, """
      #...........##
      #............#
      #.@..........#
      ####===#===..#
      #&#..........#
      ###..........#
      ##.....##.>..#
      ##......######
      ##.......##&##
      #.........####
      """),
    solution: moves_of("..RRRRR.R.R"),
  },
  Screen {
    title: "Black Ledges",
    lesson: "Black ledges exist only while the cheese is dark. You can step onto a ledge on the"
      + " very move that it appears.",
    layout: Layout(:full, """
      ###..........#
      #..........@.#
      #..~~===~~~###
      #...........&#
      #...........##
      ##.###.......#
      ##..#&##.....#
      #&...<.#.....#
      ########....##
      ###&###.....##
      """),
    solution: moves_of(".LLLL.LLLLLR"),
  },
  Screen {
    title: "Other People's Ropes",
    lesson: "Somebody left ropes. You grab one as you pass, and can climb up and down it. Nobody"
      + " came back for them.",
    layout: Layout(:full, """
      ##..........##
      #............#
      #.@|..|......#
      ###|..|==....#
      #&#|..|..#.>.#
      ##.|..|..#####
      #..|..|..##&##
      #...~~....####
      #..........###
      ##.........#&#
      """),
    solution: moves_of(".RRRR..UUUURRR..RR"),
  },
  Screen {
    title: "The Long Drop",
    lesson: "Falling leaves its phase unchanged. For as long as the cheese drops, the light"
      + " holds.",
    layout: Layout(:waxing_gibbous, """
      #........#####
      #@.......#..<#
      ##=======#.###
      #&.........#&#
      #..........###
      #..........###
      #..........&##
      #............#
      #.......#....#
      ##......###&##
      """),
    solution: moves_of("...RRRRRRR.RRR"),
  },
]
