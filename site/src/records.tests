import ./design { Custom, Draft }
import ./drafts { home }

test "a record only ever goes up, and leaves the others alone" {
  var records = Records {}
  records.note(:landmark(:pigeon), 50)
  records.note(:landmark(:pigeon), 20)
  expect (records.best_at(:landmark(:pigeon)), records.best_at(:landmark(:dewdrop))) == (50, 0)
}

test "the next job is the first one without a star" {
  var records = Records {}
  records.note(:landmark(:dewdrop), 45)
  records.note(:landmark(:pigeon), 34)
  records.note(:landmark(:leaky), 90)
  expect records.next_job() == :landmark(:pigeon)
}

test "a score belongs to a design, and not to its name" {
  var records = Records {}
  records.note(:own(home()), 30)
  expect records.best_at(:own(Custom("dewdrop", home().design))) == 30
  expect records.best_at(:landmark(:dewdrop)) == 0

  draft: Draft = home().design
  var repainted = draft
  repainted.bays[47] = :wall
  for changed in [
    repainted,
    Draft { ..draft, frame: 5 },
    Draft { ..draft, flings: 4 },
    Draft { ..draft, rinses: 2 },
  ] {
    expect records.best_at(:own(Custom("Home", changed))) == 0
  }
}
