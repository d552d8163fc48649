test "a record only ever goes up, and leaves the others alone" {
  var records = Records {}
  records.note(:pigeon, 50)
  records.note(:pigeon, 20)
  expect (records.best_at(:pigeon), records.best_at(:dewdrop)) == (50, 0)
}

test "the next job is the first one without a star" {
  var records = Records {}
  records.note(:dewdrop, 45)
  records.note(:pigeon, 34)
  records.note(:leaky, 90)
  expect records.next_job() == :pigeon
}
