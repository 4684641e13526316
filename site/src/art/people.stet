// Drawings of the chaser, and of those who came before. They all face right.
import ./pixels { Sprite, sprite }

pub const standing: Sprite = sprite("""
  ...keeeek...
  .kkeeeeeek..
  kceeeeeeek..
  .kkkcckck...
  ...kccccck..
  ...kttttk...
  ..ktkeeeek..
  ...keeeeeck.
  ...keeeekk..
  ...keeeek...
  ...kmkkmk...
  ...kmmkmmk..
  """)

pub const striding: Sprite = sprite("""
  .kkkeeeek...
  kceeeeeeek..
  .kkeeeeeek..
  ...kcckck...
  .kkkccccck..
  ktttttttk...
  .kkkeeeekk..
  ..kceeeeeck.
  ...keeeekk..
  ..kkeeeek...
  .kmmkkkkmk..
  .kmk...kmmk.
  """)

pub const reaching: Sprite = sprite("""
  .kckeeeekck.
  .keeeeeeeek.
  .keeeeeeeek.
  .kekckckcek.
  .kekcccccek.
  ..kettttek..
  ...kteeek...
  ...kteeek...
  ...keeeek...
  ...keeeek...
  ...kmkkmk...
  ..kmmkkmmk..
  """)

// Earlier chasers: one in a bowler hat, one in a bonnet with a lantern, and one with a crook.
const watchers: List<Text> = [
  """
    ....ssss....
    ..ssssssss..
    ....nnnnn...
    ....nnnnn...
    ....nnnnn...
    .....smm....
    ....ssssssm.
    ....ssss....
    ....smss....
    ...sssss....
    ....s..s....
    ....ss.ss...
    """,
  """
    ....ssss....
    ...ssssss...
    ...snnnnn...
    ...snnnnn...
    ..s.snnnn...
    .....ss.....
    ....sssssmm.
    ....ssss..m.
    ...ssssss.nn
    ...ssssss.nn
    ..ssssssss..
    ....s..s....
    """,
  """
    .....ss...mm
    ...ssssss.m.
    ....nnnnn.m.
    ....nnnnn.m.
    ....nnnnn.m.
    ....smmm..m.
    ...sssmmssm.
    ...sssss..m.
    ...sssss..m.
    ...sssss..m.
    ....s..s..m.
    ....ss.ss.m.
    """,
]

pub fn watcher(number: Int) -> Sprite { sprite(watchers[number % watchers.size]) }

// The same person, with their colors back.
pub fn freed_watcher(number: Int) -> Sprite {
  coat = if number % 2 == 0 { "t" } else { "e" }
  sprite(watchers[number % watchers.size].replace("n", "c").replace("s", coat))
}

// These fit any of the watchers' faces, with room to look a pixel in each direction.
pub const eyes: Sprite = sprite("""
  ........
  ........
  ........
  ....g.g.
  """)

// The workshop's rock is always lit, which would hide someone who had no dark around them.
pub const watcher_in_niche: Sprite = sprite("""
  kkkkmmmmkkkk
  kkmmmmmmmmkk
  kkkknnnnnkkk
  kkkkngngnkkk
  kkkknnnnnkkk
  kkkkksmmkkkk
  kkkkssssssmk
  kkkksssskkkk
  kkkksmsskkkk
  kkkssssskkkk
  kkkkskkskkkk
  kkkkssksskkk
  """)
