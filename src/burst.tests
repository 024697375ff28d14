import ./fraction { whole }
import ./samples { OneToThree, SmallCard, SmallScene, even_scene, listed_stalls, steady_card }

fn stalls(frames: [Frame]) -> List<Text> { frames.map(frame => frame.stall_chance().exact_text()) }

fn even_trial(amounts: [Int], card: Card, buffer: Int) -> Trial {
  Trial { scene: even_scene(amounts), card, buffer }
}

type SmallBuffer = u8 where it <= 12

test "the odds are those found by listing every history" (
  scene: SmallScene,
  card: SmallCard,
  buffer: SmallBuffer,
  length: OneToThree,
) {
  var found = stalls(follow(Trial { scene: scene.scene(), card: card.card(), buffer }, length))
  found.grow_to(length, "0")
  listed = listed_stalls(scene.scene(), card.card(), buffer, length)
  expect found == listed.map(chance => chance.exact_text())
}

test "at every frame, stalling and lasting total one" (
  scene: SmallScene,
  card: SmallCard,
  buffer: SmallBuffer,
) {
  var stalled = whole(0)
  for frame in follow(Trial { scene: scene.scene(), card: card.card(), buffer }, 20) {
    stalled = stalled.add(frame.stall_chance())
    expect stalled.add(frame.lasting_chance()).exact_text() == "1"
  }
}

test "a picture that just fills the buffer is accepted, and one unit more isn't" {
  expect stalls(follow(even_trial([5], steady_card(0), 10), 9)) == ["0", "0", "1"]
  expect stalls(follow(even_trial([5], steady_card(0), 9), 9)) == ["0", "1"]
  expect stalls(follow(even_trial([5], steady_card(99), 4), 9)) == ["1"]
}

test "a card can't write ahead while the buffer is empty" {
  // A 4 leaves 1 behind, which delays another 4 however many small pictures came before.
  expect stalls(follow(even_trial([1, 4], steady_card(3), 4), 4)) == ["0", "1/4", "1/8", "1/8"]
}

test "a card that writes and pauses in turn frees memory in every other tick" {
  card = Card { ..steady_card(3), after_writing: StateOdds { writing: 0, paused: 1 } }

  // With each picture in it, the buffer holds 2, 2, 4, 3, 5, 4 and then would hold 6.
  expect stalls(follow(even_trial([2], card, 5), 9)) == ["0", "0", "0", "0", "0", "0", "1"]
}

test "odds stay exact far beyond 64 bits" {
  frames = follow(even_trial([1, 2], steady_card(1), 1), 200)
  expect frames[199].lasting_chance().exact_text() == "1/{Nat.from_u64(2).pow(200)}"
}
