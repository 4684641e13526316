import ./chase { Chase }
import ./layout { Layout }
import ./turn { moves_of }

// The cheese rolls off the far end unless the chaser drops onto it as it turns full.
const one_chance = Layout(:new_moon, "..@\n###\n>\n#####")

test "the shortest catch is found" {
  expect shortest_catch(one_chance.cliff, one_chance.start) == moves_of("..R")
}

test "there's no catch if the cheese is walled off" {
  walled = Layout(:new_moon, "@.#>.#\n######")
  expect shortest_catch(walled.cliff, walled.start) is none
  expect last_chance(walled.cliff, [walled.start]) is none
}

test "the last chance is the turn before the cheese got away" {
  var chase = Chase(one_chance.cliff, one_chance.start)
  for _ in 0..6 { expect chase.make(:wait) }
  expect last_chance(chase.cliff, chase.positions) == 2
}
