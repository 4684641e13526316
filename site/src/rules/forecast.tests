import ./exploring { all_routes }
import ./layout { Layout }
import ./screens { screens }

// The fates of the pale ledges and of the black ones.
fn fates(phase: Phase, picture: Str) -> (Fate, Fate) {
  drawn = Layout(phase, picture)
  (fate_of(:pale, drawn.cliff, drawn.start), fate_of(:black, drawn.cliff, drawn.start))
}

test "the ledges are about to swap in the last phase of the light, and of the dark" {
  expect fates(:full, "@>\n##") == (:staying, :absent)
  expect fates(:waning_gibbous, "@>\n##") == (:vanishing, :appearing)
  expect fates(:new_moon, "@>\n##") == (:absent, :staying)
  expect fates(:waxing_crescent, "@>\n##") == (:appearing, :vanishing)
}

test "nothing is about to vanish while the cheese is falling" {
  expect fates(:waning_gibbous, "@>\n#.") == (:staying, :absent)
}

test "with only black ledges, the outlook in the light is that they appear, unless it's falling" {
  (rolling, falling) = (Layout(:full, "@>\n##~"), Layout(:full, "@>\n#~"))
  expect outlook(rolling.cliff, rolling.start) == :appears(:black, 2)
  expect outlook(falling.cliff, falling.start) == :keeps_phase
}

fn trail_of(phase: Phase, picture: Str) -> List<(Int, Int)> {
  drawn = Layout(phase, picture)
  trail(drawn.cliff, drawn.start).map(cheese => (cheese.spot.x, cheese.spot.y))
}

test "the trail follows a drop and a bounce, and ends where the cheese turns full" {
  expect trail_of(:new_moon, "@>.\n##.#\n#..#\n####") == [(2, 0), (2, 1), (2, 2), (1, 2), (2, 2)]
}

test "the trail of a full cheese goes on until it's full again" {
  expect trail_of(:full, "@>\n#########").last() == (7, 0)
}

test "the trail ends when the cheese leaves the screen" {
  expect trail_of(:new_moon, "@>\n#").last() == (1, 10)
}

// This makes every move that a player ever could, so it also shows that none of them panics.
test "from every position that a player can reach, the trail is where waiting takes the cheese" {
  set_time_limit(120s)
  layout = screens[each(0..screens.size)].layout
  for start in all_routes(layout).map(route => route.end) {
    var position = copy start, has_turned_full = false
    for cheese in trail(layout.cliff, start) {
      expect not has_turned_full
      has_turned_full = position.cheese.phase == :waxing_gibbous and cheese.phase == :full
      position = play(layout.cliff, position, :wait) else panic("the trail outlasts the chase")
      expect position.cheese == cheese
    }

    expect has_turned_full or position.outcome() != :chasing
  }
}
