expect remaining_grip(0, 0) == 5000
expect remaining_grip(25, 0) == 3750
expect remaining_grip(50, 500) == 1250
expect remaining_grip(400, 0) == 1
expect remaining_grip(0, 1000) == 1

test "the worst strain is neither the heaviest load nor the weakest grip" {
  heaviest = Strain { load: 3000, grip: 2000 }
  weakest = Strain { load: 120, grip: 100 }
  between = Strain { load: 1000, grip: 500 }
  expect worst([heaviest, none, weakest, between]) == 3
}

test "a tie goes to the first, and feet that hold nothing are never chosen" {
  expect worst([none, Strain { load: 2, grip: 4 }, Strain { load: 1, grip: 2 }]) == 1
  expect worst([none, none]) is none
}

test "a load that just equals the grip is held" {
  expect not Strain { load: 500, grip: 500 }.is_overloaded()
  expect Strain { load: 501, grip: 500 }.is_overloaded()
}
