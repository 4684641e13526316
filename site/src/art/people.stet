// Drawings of the chaser, and of those who came before. They all face right.
import ./pixels { Sprite, sprite }

pub const standing: Sprite = sprite("""
  ...keeeek...
  .kkeeeeeek..
  kceeeeeeek..
  .kkkcckck...
  ...kccccck..
  ...kttttk...
  ..ktkeeeek..
  ...keeeeeck.
  ...keeeekk..
  ...keeeek...
  ...kmkkmk...
  ...kmmkmmk..
  """)

pub const striding: Sprite = sprite("""
  .kkkeeeek...
  kceeeeeeek..
  .kkeeeeeek..
  ...kcckck...
  .kkkccccck..
  ktttttttk...
  .kkkeeeekk..
  ..kceeeeeck.
  ...keeeekk..
  ..kkeeeek...
  .kmmkkkkmk..
  .kmk...kmmk.
  """)

pub const reaching: Sprite = sprite("""
  .kckeeeekck.
  .keeeeeeeek.
  .keeeeeeeek.
  .kekckckcek.
  .kekcccccek.
  ..kettttek..
  ...kteeek...
  ...kteeek...
  ...keeeek...
  ...keeeek...
  ...kmkkmk...
  ..kmmkkmmk..
  """)
