import ./fraction { ratio, whole }
import ./samples { Eighths, OneToThree, SmallCamera, even_scene, listed_stalls, steady_card }

// Bursts of 1, 2, 3 and 4 frames last with chances of 1, 3/4, 1/8 and 0.
fn coin_camera() -> Camera {
  Camera { buffer: 3, scenes: [even_scene([1, 2])], cards: [steady_card(0)] }
}

test "a chance that equals the confidence meets it" {
  expect rate(coin_camera(), 9, whole(1)).count == 1
  expect rate(coin_camera(), 9, ratio(750_000_000_000_000_001, 1_000_000_000_000_000_000)).count
    == 1
  expect rate(coin_camera(), 9, ratio(3, 4)).count == 2
  expect rate(coin_camera(), 9, ratio(1, 8)).count == 3
  expect rate(coin_camera(), 9, ratio(1, 1_000_000)).count == 3
}

test "the count is at most the burst's length, and may be none of it" {
  expect rate(coin_camera(), 2, ratio(1, 8)).count == 2
  expect rate(Camera { ..coin_camera(), buffer: 1 }, 9, ratio(3, 4)).count == 0
}

test "the worst scene on the worst card sets the count, wherever they're listed" {
  var scenes = [2, 3].map(amount => even_scene([amount]))
  var cards = [1, 0].map(speed => steady_card(speed))
  if each(false, true) { scenes.reverse() }
  if each(false, true) { cards.reverse() }
  expect rate(Camera { buffer: 12, scenes, cards }, 99, whole(1)).count == 4
}

test "just the counts up to the advertised one are met by every scene and card" (
  drawn: SmallCamera<8>,
  length: OneToThree,
  eighths: Eighths,
) {
  camera = drawn.camera()
  var is_met = List.filled(length, true)
  for scene in camera.scenes {
    for card in camera.cards {
      trial = Trial { scene, card, buffer: camera.buffer, rounding: camera.rounding }
      var risk = whole(0)
      for index, stall in listed_stalls(trial, length) {
        risk = risk.add(stall)
        if risk.compare(ratio(8 - eighths, 8)) > 0 { is_met[index] = false }
      }
    }
  }

  count = rate(camera, length, ratio(eighths, 8)).count
  expect is_met == List.filled_by(length, index => index < count)
}
