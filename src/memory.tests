import ./camera { Card, PictureSize, Scene, StateOdds }
import ./fraction { ratio, whole }
import ./samples {
  Eighths, OneToThree, SmallCamera, SmallTrial, camera_of, even_scene, steady_card,
}

fn stuck_camera(buffer: Int) -> Camera {
  Camera { buffer, scenes: [even_scene([1, 2])], cards: [steady_card(0)] }
}

test "certainty needs room for the worst case, and less confidence needs less" {
  expect extra_steps(stuck_camera(3), 1, 4, whole(1)) == 5
  expect extra_steps(stuck_camera(3), 1, 4, ratio(15, 16)) == 4
  expect extra_steps(stuck_camera(3), 1, 4, ratio(1, 16)) == 1
}

test "memory is added in whole steps" {
  expect extra_steps(stuck_camera(3), 2, 4, whole(1)) == 3
  expect extra_steps(stuck_camera(3), 5, 4, whole(1)) == 1
}

test "a target that's already met needs nothing" {
  expect extra_steps(stuck_camera(each(8, 9, max_number)), 1, 4, whole(1)) == 0
}

test "a buffer too large to count isn't an answer" {
  camera = Camera { ..stuck_camera(0), scenes: [even_scene([max_number])] }
  expect extra_steps(camera, 1, 1, whole(1)) == max_number
  expect extra_steps(camera, 1, 2, whole(1)) is none
}

test "the answer is the one found by adding a step at a time" (
  drawn: SmallCamera<3>,
  step: OneToThree,
  eighths: Eighths,
) {
  camera = drawn.camera()
  confidence = ratio(eighths, 8)
  var larger = copy camera, steps = 0
  while advertised.rate(larger, 6, confidence).count < 6 {
    larger.buffer += step
    steps += 1
  }

  expect extra_steps(camera, step, 6, confidence) == steps
}

// Each wrong guess costs an exact calculation, which is slow for a long target.
test "the first guess is right at 100% confidence, however unlikely the worst case is" {
  sizes: List<PictureSize> = [
    PictureSize { amount: 1, weight: 999 },
    PictureSize { amount: 2, weight: 1 },
  ]

  camera = Camera { ..stuck_camera(0), scenes: [Scene { name: "rare", sizes }] }
  expect guess_steps(camera, 1, 200, whole(1), max_number) == 400
}

const many = 1 << 58

// Keeps the same outcomes possible, but makes a pause very rare unless it's certain.
fn with_rare_pauses(odds: StateOdds) -> StateOdds {
  paused = if odds.writing == 0 { many } else { odds.paused }
  StateOdds { writing: many - paused, paused }
}

test "the first guess for certainty is right, whichever sizes and pauses are rare" (
  drawn: SmallTrial<3>,
) {
  var trial = drawn.trial()
  trial.scene.sizes[0].weight = many
  trial.card = Card {
    ..trial.card,
    after_writing: with_rare_pauses(trial.card.after_writing),
    after_pausing: with_rare_pauses(trial.card.after_pausing),
  }

  camera = camera_of(trial)
  expect extra_steps(camera, 1, 24, whole(1)) == guess_steps(camera, 1, 24, whole(1), max_number)
}
