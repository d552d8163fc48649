import ./design { Custom }

test "a surprise can be saved, and has at least twenty dirty panes" (seed: Int) {
  var rng = random.new(seed)
  found = new_design(edit rng, [])
  expect Custom("Surprise", found) succeeds
  expect found.tower().panes.count(pane => pane.filth > 0) >= 20
}

test "a surprise is never a design that's known already" (seed: Int) {
  var rng = random.new(seed), same_rng = random.new(seed)
  first = new_design(edit rng, [])
  expect new_design(edit same_rng, [first]) != first
}
