import ./design { Custom, Draft, Flings }
import ./drafts { home }

fn home_with(flings: Flings) -> Job { :own(Custom("Home", Draft { ..home().design, flings })) }

test "a new best is above an earlier one, so neither a tie nor a first score is" {
  expect PriorBest(20).is_beaten_by(21) and not PriorBest(20).is_beaten_by(20)
  expect not PriorBest(0).is_beaten_by(50)
}

test "another tab's record has to be beaten too, unless it may be the shift's own score" {
  (record, is_beaten) = each((20, true), (21, false))
  var prior = PriorBest(10)
  prior.hear_of(record, 20)
  expect prior.is_beaten_by(20) == is_beaten
}

test "back at a design, the prior best is as it was left, unless the record has changed" {
  (record_on_return, expected) = each((20, 10), (21, 21))
  var prior = PriorBest(10)
  prior.leave(home_with(5), 20)
  prior.arrive_at(home_with(7), 20)
  expect prior.percent == 20
  prior.leave(home_with(7), 20)
  prior.arrive_at(home_with(5), record_on_return)
  expect prior.percent == expected
}
