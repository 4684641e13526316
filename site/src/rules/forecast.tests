import ./cliff { Side }
import ./exploring { all_routes }
import ./layout { Layout }
import ./nights { all_nights }

// The fates of the pale ledges and of the black ones.
fn fates(phase: Phase, picture: Str) -> (Fate, Fate) {
  drawn = Layout(phase, picture)
  (fate_of(:pale, drawn.cliff, drawn.start), fate_of(:black, drawn.cliff, drawn.start))
}

test "the ledges are about to swap in the last phase of the light, and of the dark" {
  expect fates(:full, "@>\n##") == (:staying, :absent)
  expect fates(:waning_gibbous, "@>\n##") == (:vanishing, :appearing)
  expect fates(:new_moon, "@>\n##") == (:absent, :staying)
  expect fates(:waxing_crescent, "@>\n##") == (:appearing, :vanishing)
}

test "nothing is about to vanish while the cheese is falling" {
  expect fates(:waning_gibbous, "@>\n#.") == (:staying, :absent)
}

test "with only black ledges, the outlook in the light is that they appear, unless it's falling" {
  (rolling, falling) = (Layout(:full, "@>\n##~"), Layout(:full, "@>\n#~"))
  expect outlook(rolling.cliff, rolling.start) == :appears(:black, 2)
  expect outlook(falling.cliff, falling.start) == :keeps_phase
}

fn trail_of(phase: Phase, picture: Str) -> List<(Int, Int)> {
  drawn = Layout(phase, picture)
  trail(drawn.cliff, drawn.start).steps.map(cheese => (cheese.spot.x, cheese.spot.y))
}

test "the trail follows a drop and a bounce, and ends where the cheese turns full" {
  expect trail_of(:new_moon, "@>.\n##.#\n#..#\n####") == [(2, 0), (2, 1), (2, 2), (1, 2), (2, 2)]
}

test "the trail of a full cheese goes on until it's full again" {
  expect trail_of(:full, "@>\n#########").last() == (7, 0)
}

test "the trail ends when the cheese leaves the screen" {
  expect trail_of(:new_moon, "@>\n#").last() == (1, 10)
}

test "a cheese that falls full has a ring only if it falls on the chaser" {
  (onto, past) = (Layout(:full, ">\n.\n@\n#"), Layout(:full, "@>\n#"))
  expect trail(onto.cliff, onto.start).ring == Spot { x: 0, y: 2 }
  expect trail(past.cliff, past.start).ring is none
}

test "a chaser who has fallen doesn't hold up a cheese that follows them down" {
  expect trail_of(:waning_gibbous, ">\n#@\n.=").last() == (1, 10)
}

// A plain model of a turn with no chaser in it.
fn go_on_alone(cliff: Cliff, edit cheese: Cheese, edit stones: List<Spot>) {
  under = cheese.spot.below()
  if cliff.has_floor_under(cheese.spot, cheese.phase) or stones.has(under) {
    cheese.phase = cheese.phase.next()
    open = Side.all.filter(side => {
      cliff.tile(cheese.spot.beside(side)) != :rock and not stones.has(cheese.spot.beside(side))
    })

    if not open.has(cheese.heading) { cheese.heading = cheese.heading.opposite() }
    if open.has(cheese.heading) { cheese.spot = cheese.spot.beside(cheese.heading) }
  } else {
    cheese.spot = under
  }

  while stones.find_where(stone => is_loose(cliff, cheese, stones, stone)) is some(loose) {
    stones[loose] = stones[loose].below()
    stones.retain(stone => not stone.is_off_bottom())
  }
}

fn is_loose(cliff: Cliff, cheese: Cheese, stones: [Spot], stone: Spot) -> Bool {
  under = stone.below()
  not (cliff.has_floor_under(stone, cheese.phase) or stones.has(under) or under == cheese.spot)
}

// This makes every move that a player ever could, so it also shows that none of them panics.
test "from every position that a player can reach, the trail is where waiting takes the cheese" {
  set_time_limit(120s)
  layout = each(all_nights).layout()
  for start in all_routes(layout).map(route => route.end) {
    drawn = trail(layout.cliff, start)
    var position = copy start, is_ringed = false
    for cheese in drawn.steps {
      expect not is_ringed
        and start.outcome() == :chasing
        and not position.cheese.spot.is_off_bottom()
      has_turned_full = position.cheese.phase == :waxing_gibbous and cheese.phase == :full
      if position.outcome() == :chaser_fell {
        position.stones.retain(stone => not stone.is_off_bottom())
        go_on_alone(layout.cliff, edit position.cheese, edit position.stones)
      } else {
        position = play(layout.cliff, position, :wait) else panic("the trail outlasts the chase")
      }

      expect position.cheese == cheese
      is_ringed = has_turned_full or position.outcome() == :caught
    }

    expect is_ringed or position.cheese.spot.is_off_bottom() or start.outcome() != :chasing
    expect drawn.ring == if is_ringed { some(position.cheese.spot) } else { none }
  }
}
