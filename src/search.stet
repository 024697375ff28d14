// Returns the least number from 0 to `most` that passes, given that all the numbers above one that
// passes do too. It works outward from `guess`, so a right guess costs at most two tries.
pub fn least_passing(guess: Int, most: Int, passes: pure fn(Int) -> Bool) -> Int? {
  require 0 <= guess <= most <= 1 << 60
  claim if result is some(least) {
    0 <= least <= most and passes(least) and (least == 0 or not passes(least - 1))
  } else {
    not passes(most)
  }

  var failing = -1, passing = most + 1, next = guess, stride = 1
  while passing - failing > 1 {
    invariant -1 <= failing < passing <= most + 1
    invariant passing - failing == 1 or failing < next < passing
    invariant failing == -1 or not passes(failing)
    invariant passing == most + 1 or passes(passing)

    if passes(next) {
      passing = next
      next -= stride
    } else {
      failing = next
      next += stride
    }

    stride = min(2 * stride, passing - failing)
    if next <= failing or next >= passing { next = failing + (passing - failing) / 2 }
  }

  if passing <= most { passing } else { none }
}

test "the least number is found from any guess" {
  (guess, least) = (each(0..=20), each(0..=21))
  expect least_passing(guess, 20, number => number >= least)
    == if least <= 20 { least } else { none }
}

test "a far answer is found without overflow" {
  most = 1 << 60
  expect least_passing(0, most, number => number >= most) == most
  expect least_passing(most, most, _ => true) == 0
}
