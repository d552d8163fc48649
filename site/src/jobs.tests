test "every plan fills the grid, with marks that mean something" (landmark: Landmark) {
  expect landmark.brief.plan.size == tower.floors
  for row in landmark.brief.plan {
    expect row.size == tower.columns
    expect row.bytes.all(mark => mark is '0'..='9' | '~' | '#' | '.')
  }
}

test "every speck lies on the glass of its own pane" (landmark: Landmark) {
  job = Job.landmark(landmark)
  panes = job.tower().panes
  for speck in job.specks() { expect panes[speck.pane].glass.surrounds(speck.spot) }
}

test "a job's dirt follows its plan, and is the same each time" {
  // The digits of Dewdrop House add up to 86.
  expect Job.landmark(:dewdrop).specks().size == 86 * 8
  expect Job.landmark(:dewdrop).specks() == Job.landmark(:dewdrop).specks()
}

test "each goal earns one more star, from the moment that it's reached" (landmark: Landmark) {
  job = Job.landmark(landmark)
  for earned, goal in job.brief().goals {
    expect job.stars_for(goal - 1) == earned and job.stars_for(goal) == earned + 1
  }
}

expect Job.landmark(:dewdrop).next() == Job.landmark(:pigeon)
expect Job.landmark(:soot).next() is none
