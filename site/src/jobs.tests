import ./drafts { home }

test "every speck lies on the glass of its own pane" (landmark: Landmark) {
  job = Job.landmark(landmark)
  panes = job.tower().panes
  for speck in job.specks() { expect panes[speck.pane].glass.surrounds(speck.spot) }
}

test "a job's dirt follows its plan, and is the same each time" {
  // The digits of Dewdrop House add up to 86.
  expect Job.landmark(:dewdrop).specks().size == 86 * 8
  expect Job.landmark(:dewdrop).specks() == Job.landmark(:dewdrop).specks()
}

test "each goal earns one more star, from the moment that it's reached" (landmark: Landmark) {
  job = Job.landmark(landmark)
  for earned, goal in job.brief().goals {
    expect job.stars_for(goal - 1) == earned and job.stars_for(goal) == earned + 1
  }
}

expect Job.landmark(:dewdrop).next() == Job.landmark(:pigeon)
expect Job.landmark(:soot).next() is none
expect Job.own(home()).next() is none

test "a player's tower has its design's flings and rinses, and stars at 40%, 55% and 70%" {
  job = Job.own(Custom("Flat", Draft { ..home().design, flings: 9, rinses: 0 }))
  expect (job.brief().title, job.draft().flings, job.draft().rinses) == ("Flat", 9, 0)
  expect [39, 40, 54, 55, 69, 70].map(percent => job.stars_for(percent)) == [0, 1, 1, 2, 2, 3]
}

test "a tower's name, flings and rinses don't move its specks" (
  flings: design.Flings,
  rinses: design.Rinses,
) {
  other = Custom("Flat", Draft { ..home().design, flings, rinses })
  expect Job.own(other).specks() == Job.own(home()).specks()
}

// If this fails, links that have been sent no longer give the tower that was shared.
test "a design's specks lie where they always have" {
  specks = Job.own(home()).specks()
  expect specks.size == 760
  expect (specks.sum(it => Int(it.spot.x)), specks.sum(it => Int(it.spot.y))) == (169_042, 294_981)
}
