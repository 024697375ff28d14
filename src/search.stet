// Finds the least number from 0 to some limit that passes a test, given that all the numbers above
// one that passes do too. It works outward from a guess, so a right guess costs at most two tries.
import ./camera { max_number }

// The caller runs the test. A claim that called it from here would have to assume that it returns.
pub type Search {
  pub readonly failing: Int,  // The largest number that has failed, or -1.
  pub readonly passing: Int,  // The least that has passed, or one more than the limit.
  pub readonly next: Int,     // The number to try, until the search is done.
  stride: Int,
}
  claim -1 <= @failing < @passing <= max_number + 1
  claim @passing - @failing == 1 or @failing < @next < @passing

pub fn Search.new(guess: Int, most: Int) -> Search {
  require 0 <= guess <= most <= max_number
  claim result.failing == -1 and result.passing == most + 1

  Search { failing: -1, passing: most + 1, next: guess, stride: 1 }
}

pub fn Search.is_done(self) -> Bool { @passing - @failing == 1 }

// Takes the outcome of trying `next`.
pub fn Search.record(edit self, has_passed: Bool) {
  require not @is_done()
  claim @passing == if has_passed { old @next } else { old @passing }
  claim @failing == if has_passed { old @failing } else { old @next }

  if has_passed {
    @passing = @next
    @next -= @stride
  } else {
    @failing = @next
    @next += @stride
  }

  @stride = min(2 * @stride, @passing - @failing)
  if @next <= @failing or @next >= @passing { @next = @failing + (@passing - @failing) / 2 }
}

// Runs a whole search, for a caller that has nothing to prove about it.
pub fn least_passing(guess: Int, most: Int, passes: pure fn(Int) -> Bool) -> Int? {
  var search = Search.new(guess, most)
  while not search.is_done() { search.record(passes(search.next)) }
  if search.passing <= most { search.passing } else { none }
}

test "the least number is found from any guess" {
  (guess, least) = (each(0..=20), each(0..=21))
  expect least_passing(guess, 20, number => number >= least)
    == if least <= 20 { least } else { none }
}

test "a far answer is found without overflow" {
  most = max_number
  expect least_passing(0, most, number => number >= most) == most
  expect least_passing(most, most, _ => true) == 0
}
