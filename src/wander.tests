import ./samples { boggy_loop, has_kink, plenty, trefoils }

test "a walk's swaps are allowed, and stop at the first kink" {
  var diagram = boggy_loop()
  for step in wander_to_kink(diagram, 1 << 20) else panic("no kink was found") {
    expect not has_kink(diagram) and diagram.can_swap(step.axis, step.line)
    diagram.swap(step.axis, step.line)
  }

  expect has_kink(diagram)
}

test "a walk gives up on a knot, or without memory" {
  expect wander_to_kink(trefoils(3), plenty) is none
  expect wander_to_kink(boggy_loop(), 0) is none
}

test "further walks find kinks until their allowance is spent" {
  var walks = Walks.new(64 << 20), diagram = boggy_loop()
  for step in walks.find_kink(diagram) else panic("no kink was found") {
    expect not has_kink(diagram) and diagram.can_swap(step.axis, step.line)
    diagram.swap(step.axis, step.line)
  }

  expect has_kink(diagram)
  expect walks.find_kink(trefoils(3)) is none and walks.tries_left >= 0
  walks = Walks.new(0)
  expect walks.find_kink(boggy_loop()) is none
}
