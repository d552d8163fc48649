test "a foot that rests in one place leaves one streak, which dries" {
  var effects = Effects()
  for _ in 0..100 { effects.add_streak(at(5.0, 5.0), 20.0) }
  effects.add(:ripple, at(5.0, 5.0))
  expect effects.showing.size == 2
  effects.advance(1.0)
  expect effects.showing.size == 1
  effects.advance(2.0)
  expect effects.showing.is_empty()
}
