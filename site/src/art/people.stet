// Drawings of the chaser, and of those who came before. They all face right.
import ./pixels { Sprite, sprite }

pub const standing: Sprite = sprite("""
  ...keeeek...
  .kkeeeeeek..
  kceeeeeeek..
  .kkkcckck...
  ...kccccck..
  ...kttttk...
  ..ktkeeeek..
  ...keeeeeck.
  ...keeeekk..
  ...keeeek...
  ...kmkkmk...
  ...kmmkmmk..
  """)

pub const striding: Sprite = sprite("""
  .kkkeeeek...
  kceeeeeeek..
  .kkeeeeeek..
  ...kcckck...
  .kkkccccck..
  ktttttttk...
  .kkkeeeekk..
  ..kceeeeeck.
  ...keeeekk..
  ..kkeeeek...
  .kmmkkkkmk..
  .kmk...kmmk.
  """)

pub const reaching: Sprite = sprite("""
  .kckeeeekck.
  .keeeeeeeek.
  .keeeeeeeek.
  .kekckckcek.
  .kekcccccek.
  ..kettttek..
  ...kteeek...
  ...kteeek...
  ...keeeek...
  ...keeeek...
  ...kmkkmk...
  ..kmmkkmmk..
  """)

// Earlier chasers: one in a top hat, one in a bonnet with a lantern, and one with a crook.
const watchers: List<Text> = [
  """
    ....ssss....
    ...ssssss...
    ...snnnns...
    ...snnnnns..
    ...snnnns...
    ....ssss....
    ...sssssssm.
    ...snsss....
    ...snsss....
    ..ssssss....
    ....s.s.....
    ....s.ss....
    """,
  """
    ....ssss....
    ..ssssssss..
    ..ssnnnnn...
    ..ssnnnnn...
    ...snnnn....
    ....ssss....
    ....ssssssm.
    ...sssss..s.
    ...snsss.sns
    ..ssnssn.sss
    ..snsssns...
    .sssssssss..
    """,
  """
    ..ssss...mm.
    ...sssss.s.m
    ...snnnnns..
    ...snnnnns..
    ...snnnn.s..
    ...sssmm.s..
    ..sssssmss..
    ..ssnsss.s..
    ..ssnsss.s..
    ..ssnsss.s..
    ..ssssss.s..
    ...ss.ss.s..
    """,
]

pub fn watcher(number: Int) -> Sprite { sprite(watchers[number % watchers.size]) }

// The same person, with their colors back.
pub fn freed_watcher(number: Int) -> Sprite {
  coat = if number % 2 == 0 { "t" } else { "e" }
  sprite(watchers[number % watchers.size].replace("n", "c").replace("s", coat))
}

// These fit any of the watchers' faces, with room to look a pixel in each direction.
pub const eyes: Sprite = sprite("""
  ........
  ........
  ........
  .....g.g
  """)
