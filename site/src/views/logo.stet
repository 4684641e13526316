import ../art/pixels { sprite }
import ./drawing { Pixels }

const lettering = sprite("""
  mmmmmm.mm.mm.mmmmm.....cccc.cc.cc.ccccc.ccccc..cccc.ccccc
  ..mm...mm.mm.mm.......gg....gg.gg.gg....gg....gg....gg...
  ..mm...mmmmm.mmmm.....gg....ggggg.gggg..gggg...ggg..gggg.
  ..mm...mm.mm.mm.......gg....gg.gg.gg....gg.......gg.gg...
  ..mm...mm.mm.mmmmm.....gggg.gg.gg.ggggg.ggggg.gggg..ggggg
  .........................................................
  .........................................................
  .mm.mm..mmm...mmmm....cccc..cc.cc..ccc...gggg.mmmmm..ssss
  .mm.mm.mm.mm.mm.......cc.cc.cc.cc.gg.gg.gg....mm....ss...
  .mmmmm.mmmmm..mmm.....cccc..ggggg.ggggg..eee..mmmm...sss.
  .mm.mm.mm.mm....mm....cc....gg.gg.gg.gg....ee.mm.......ss
  .mm.mm.mm.mm.mmmm.....cc....gg.gg.ee.ee.eeee..mmmmm.ssss.
  """)

pub view Logo() {
  <h1>
    <svg viewBox="0 0 57 12" role="img" aria-label="The Cheese Has Phases">
      <Pixels sprite={lettering}/>
    </svg>
  </h1>
}
