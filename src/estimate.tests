import ./burst
import ./fraction { ratio, whole }
import ./samples { SmallTrial }

test "the estimate is close to the exact risk" (drawn: SmallTrial<20>) {
  trial = drawn.trial()
  frames = burst.follow(trial, 12)
  lasting = frames[frames.size - 1].lasting_chance()
  exact = if lasting.is_zero() { 1.0 } else { allowed_risk(lasting) }
  expect (risk(trial, 12) - exact).abs() <= exact * 1e-12
}

test "a confidence that's close to 1 still allows some risk" {
  expect allowed_risk(whole(1)) == 0.0
  expect allowed_risk(ratio(999_999_999_999_999_999, 1_000_000_000_000_000_000)) == 1e-18
}
