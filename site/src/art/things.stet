// The workshop's drawings: each thing in a square by itself, and the marks that show the squares.
import ../rules/design { Thing }
import ./cheese { wheel }
import ./ledges { ledge }
import ./people
import ./pixels { Bitmap, Sprite, sprite, tile_size }
import ./props
import ./scenery

pub fn sprite_of(thing: Thing) -> Sprite { sprites[Int(thing)] }

const sprites: List<Sprite> = Thing.all.map(thing => match thing {
  :air => Sprite { layers: [] }
  :rock => boulder
  :pale_ledge => ledge(:pale, :staying, 3)
  :black_ledge => ledge(:black, :staying, 3)
  :rope => props.rope
  :watcher => people.watcher_in_niche
  :stone => props.stone
  :chaser => people.standing
  :cheese => wheel(:full, 0)
})

const boulder: Sprite = sprite("""
  tttttttttttt
  tttttttttttt
  kstssnssttsk
  kssssnmmsssk
  kssssnsssssk
  knnnnnnsnnnk
  kmmsssssnmsk
  ksssssssnssk
  kssnssssnssk
  knnnnsnnnnnk
  ksssnmmssssk
  kkkkkkkkkkkk
  """)

// A dot where squares meet.
pub const grid: Sprite = Bitmap
  .painted(scenery.width, scenery.height, (x, y) => {
    if x > 0 and y > 0 and x % tile_size == 0 and y % tile_size == 0 { :mist } else { none }
  })
  .traced()

pub const cursor: Sprite = sprite("""
  ggggk..kgggg
  gkkk....kkkg
  gk........kg
  gk........kg
  k..........k
  ............
  ............
  k..........k
  gk........kg
  gk........kg
  gkkk....kkkg
  ggggk..kgggg
  """)
