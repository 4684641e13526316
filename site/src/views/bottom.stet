// The picture and the words of the ending.
import ../art/cheese { wheel }
import ../art/people
import ../art/pixels { tile_size }
import ../art/scenery
import ../bests
import ../ending
import ../rules/cliff { Spot }
import ../rules/layout { Layout }
import ../rules/screens { screens }
import ./drawing { Moving, Pixels }
import ./figures { Halo, Watcher }

const shore = Layout(:full, """
  #...........##
  #...........&#
  ##.........###
  #&.........#&#
  ###.........##
  &#..........&#
  #@>..........#
  ##############
  ##############
  """)

const moon = Spot { x: 7, y: 1 }

// The column of the shore that each of the earlier chasers steps out onto.
const freed_columns = [4, 10, 2, 12, 9]

pub view Bottom() {
  <section class="lesson">
    <h2>"The Bottom"</h2>
    <p aria-live="polite">{ending.beat.words}</p>
  </section>
  <div class="play">
    <div class="stage" class.risen={ending.has_risen}>
      <svg viewBox="0 0 {scenery.width} {scenery.height}" role="img" aria-label="The tarn">
        <g class="descending"><Tarn pushes={ending.pushes}/></g>
      </svg>
    </div>
  </div>
  if ending.has_risen {
    <section class="tally">
      <h2>"The End"</h2>
      <p>
        "You caught it on {bests.caught_count} of {screens.size} screens, and made par on {bests.par_count}."
      </p>
    </section>
  } else {
    <button class="primary" autofocus on.click={ending.push(1)}>"Push the cheese"</button>
  }
}

view Tarn(pushes: Int) {
  live phase = ending.beat.phase
  live chaser = Spot { ..shore.start.chaser, x: shore.start.chaser.x + pushes }
  live cheese = if ending.has_risen { moon } else { @chaser.beside(:right) }

  <Pixels sprite={scenery.backdrop(0)}/>
  <Halo spot={@cheese} phase={@phase}/>
  <Pixels sprite={scenery.rock(shore.cliff, screens.size, @phase.shines)}/>
  <Pixels
    sprite={scenery.tarn((shore.start.chaser.y + 1) * tile_size + 6, moon.x * tile_size + 6)}
  />
  for i, spot in shore.watchers key i {
    if ending.has_risen {
      <Watcher
        body={people.freed_watcher(i)}
        spot={Spot { ..@chaser, x: freed_columns[i] }}
        cheese={@cheese}
      />
    } else if not @phase.shines {
      <Watcher body={people.watcher(i)} spot={spot} cheese={@cheese}/>
    }
  }
  <Moving spot={@cheese} class="cheese"><Pixels sprite={wheel(@phase, pushes)}/></Moving>
  <Moving spot={@chaser} class="chaser">
    <Pixels sprite={if ending.has_risen { people.reaching } else { people.striding }}/>
  </Moving>
}
