// Drawings of the things on the cliff.
import ./pixels { Sprite, sprite }

pub const stone: Sprite = sprite("""
  ...kkkkkk...
  .kkmmccmmkk.
  .kmccmmmmmk.
  kmcmmmmmmmsk
  kmmmmmsmmmsk
  kmmmmmmsmmsk
  kmmmmmmsmssk
  kmsmmmmmmssk
  kmmsmmmmsssk
  kmmmmmsssssk
  .kssssssssk.
  .kkkkkkkkkk.
  """)

pub const rope: Sprite = sprite(".....cm.....\n.....me.....\n.....ec.....\n".repeat(4))

pub const piton: Sprite = sprite("""
  ...kkkkkk...
  ..kmmccmmk..
  ...kkeekk...
  """)

pub const village: Sprite = sprite("""
  .....................m......................
  ....................mmm.....................
  .....................m......................
  .....................e......................
  ....................eee.....................
  ....................eee.....................
  ...................eeeek....................
  ..........m........eeeek....................
  .........m........eeeeekk...................
  ..................eeeeekk...................
  .........kk......eeeeeeekk..................
  .....eee.kk.......mmmmmss...................
  ....eeeeekk.......mmkkkss..........m........
  ...eeeeeeek.......mmkgkss.........m.........
  ..eeeeeeeekk......mmkgkss...................
  .eeeeeeeeeekk.....mmmmmss.........kk........
  eeeeeeeeeeeekk....mmmmmss....eeeeeeeeeek....
  .mmmmmmmmmmss.....mmmmmss...eeeeeeeeeeekk...
  .mggmmmmggmss.....mmmmmss..eeeeeeeeeeeeekk..
  .mggmmmmggmss.....mmmkmss...mmmmmmmmmmmss...
  .mmmmkkmmmmss.....mmkkkss...mggmmkkmggmss...
  .mmmmkkmmmmss.t.t.mmkkkss...mggmmkkmggmss...
  .mmmmkkmmmmss.ttt.mmkkkss.t.mmmmmkkmmmmss.t.
  .mmmmkkmmmmsstttttmmkkksstttmmmmmkkmmmmssttt
  """)

// The marks of the cheese's trail.
pub const crumb: Sprite = sprite("""
  .......
  .......
  .......
  .......
  .......
  .....gg
  .....gg
  """)

pub const full_mark: Sprite = sprite("""
  .....gg.....
  ..gg....gg..
  .g........g.
  .g........g.
  ............
  g..........g
  g..........g
  ............
  .g........g.
  .g........g.
  ..gg....gg..
  .....gg.....
  """)

pub const arrow: Sprite = sprite("""
  kk..
  kck.
  kcck
  kcck
  kck.
  kk..
  """)
