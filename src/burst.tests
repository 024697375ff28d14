import ./camera { Rounding }
import ./fraction { whole }
import ./samples { OneToThree, SmallTrial, even_scene, listed_stalls, steady_card }

fn stalls(frames: [Frame]) -> List<Text> { frames.map(frame => frame.stall_chance().exact_text()) }

fn even_trial(amounts: [Int], card: Card, buffer: Int, rounding: Rounding = :exact) -> Trial {
  Trial { scene: even_scene(amounts), card, buffer, rounding }
}

test "the odds are those found by listing every history" (
  drawn: SmallTrial<12>,
  length: OneToThree,
) {
  trial = drawn.trial()
  var found = stalls(follow(trial, length))
  found.grow_to(length, "0")
  listed = listed_stalls(trial, length)
  expect found == listed.map(chance => chance.exact_text())
}

test "at every frame, stalling and lasting total one" (drawn: SmallTrial<12>) {
  var stalled = whole(0)
  for frame in follow(drawn.trial(), 20) {
    stalled = stalled.add(frame.stall_chance())
    expect stalled.add(frame.lasting_chance()).exact_text() == "1"
  }
}

test "a picture that just fills the buffer is accepted, and one unit more isn't" {
  expect stalls(follow(even_trial([5], steady_card(0), 10), 9)) == ["0", "0", "1"]
  expect stalls(follow(even_trial([5], steady_card(0), 9), 9)) == ["0", "1"]
  expect stalls(follow(even_trial([5], steady_card(99), 4), 9)) == ["1"]
}

test "a card can't write ahead while the buffer is empty" {
  // A 4 leaves 1 behind, which delays another 4 however many small pictures came before.
  expect stalls(follow(even_trial([1, 4], steady_card(3), 4), 4)) == ["0", "1/4", "1/8", "1/8"]
}

test "a card that writes and pauses in turn frees memory in every other tick" {
  card = Card { ..steady_card(3), after_writing: StateOdds { writing: 0, paused: 1 } }

  // With each picture in it, the buffer holds 2, 2, 4, 3, 5, 4 and then would hold 6.
  expect stalls(follow(even_trial([2], card, 5), 9)) == ["0", "0", "0", "0", "0", "0", "1"]
}

test "odds stay exact far beyond 64 bits" {
  frames = follow(even_trial([1, 2], steady_card(1), 1), 200)
  expect frames[199].lasting_chance().exact_text() == "1/{Nat.from_u64(2).pow(200)}"
}

test "a size goes to a multiple of the grain, and the buffer's size doesn't" {
  expect stalls(follow(even_trial([each(4, 5, 6)], steady_card(0), 17, :up(3)), 9)).size == 3
  expect stalls(follow(even_trial([each(6, 7, 8)], steady_card(0), 17, :down(3)), 9)).size == 3
  expect stalls(follow(even_trial([1], steady_card(9), 17, :up(18)), 9)) == ["1"]
  expect stalls(follow(even_trial([17], steady_card(0), 1, :down(18)), 3)) == ["0", "0", "0"]
}

test "what the buffer holds is rounded once for each frame, and the burst goes on from there" {
  // The card writes 15 between frames, which counts as 10 or 20, though no one tick frees a grain.
  card = Card { ..steady_card(3), ticks_per_frame: 5 }
  expect follow(even_trial([30], card, 90), 99).size == 6
  expect follow(even_trial([30], card, 90, :up(10)), 99).size == 5
  expect follow(even_trial([30], card, 90, :down(10)), 99).size == 8
}

test "a size that's rounded up past the largest amount is just too large to fit" {
  trial = even_trial([1, max_number], steady_card(0), max_number, :up(max_number - 1))
  expect stalls(follow(trial, 9)) == ["1/2", "1/2"]
}
