test "a record only ever goes up, and leaves the others alone" {
  var records = Records {}
  records.note(:landmark(:pigeon), 50)
  records.note(:landmark(:pigeon), 20)
  expect (records.best_at(:landmark(:pigeon)), records.best_at(:landmark(:dewdrop))) == (50, 0)
}

test "the next job is the first one without a star" {
  var records = Records {}
  records.note(:landmark(:dewdrop), 45)
  records.note(:landmark(:pigeon), 34)
  records.note(:landmark(:leaky), 90)
  expect records.next_job() == :landmark(:pigeon)
}
