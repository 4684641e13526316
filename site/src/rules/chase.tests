import ./layout { Layout }

const brink = Layout(:new_moon, ".@.#>.#\n.######")

test "undo comes back from a fall, and redo falls again" {
  var chase = Chase(brink.cliff, brink.start)
  expect chase.make(:left)
  expect chase.now().outcome() == :chaser_fell
  expect not chase.make(:wait)
  chase.go_to(0)
  expect chase.now() == brink.start
  chase.go_to(1)
  expect chase.now().outcome() == :chaser_fell
}

test "a new move replaces the undone ones, and a refused one leaves them" {
  var chase = Chase(brink.cliff, brink.start)
  for _ in 0..3 { expect chase.make(:wait) }
  chase.go_to(1)
  expect not chase.make(:up)
  expect chase.moves == [:wait, :wait, :wait]
  expect chase.make(:right)
  expect chase.moves == [:wait, :right]
}

test "undo goes back thousands of moves" {
  var chase = Chase(brink.cliff, brink.start)
  expect chase.make(:right)
  for _ in 0..5000 { expect chase.make(:wait) }
  chase.go_to(0)
  expect chase.now() == brink.start
}
