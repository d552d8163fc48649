import ./design { Draft }
import ./drafts { home }

fn numbered(n: Int) -> Custom {
  Custom("Tower {n}", Draft { ..home().design, frame: 4 + n % 10, rinses: n / 10 })
}

test "there's room for a twentieth tower, and then only for one that takes another's place" {
  towers = List.filled_by(20, numbered)
  expect check_room(towers[..19], numbered(20).design, none) succeeds
  expect check_room(towers, numbered(20).design, none) fails Refusal.full
  expect check_room(towers, numbered(20).design, numbered(3).design) succeeds
  expect check_room(towers, numbered(20).design, numbered(21).design) fails Refusal.full
}

test "a design that's there already can only replace itself" {
  towers = List.filled_by(each(2, 20), numbered)
  design = towers[1].design
  expect check_room(towers, design, design) succeeds
  expect check_room(towers, design, none) fails Refusal.same_design("Tower 1")
  expect check_room(towers, design, towers[0].design) fails Refusal.same_design("Tower 1")
}
