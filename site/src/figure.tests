import ./throws { after_opening_fling }

test "each foot is drawn with its own dirt" {
  washer = after_opening_fling().washer
  expect posed(Pose {}, washer, home).soles.map(sole => sole.specks) == washer.dirt.on_feet
}

test "every errand ends with the toy at home, at its usual size" {
  washer = Shift(:landmark(:dewdrop)).washer
  for errand in [Errand.waiting, Errand.dunking, Errand.hopping_home(at(-90.0, 880.0))] {
    figure = in_street(Pose {}, washer, errand, errand_seconds - 0.001, at(0.0, 0.0))
    expect (figure.position - home).length() < 2.0 and figure.scale > 0.99
  }
}
