// Finds how much larger the buffer has to be for a target count.
import parallel
import ./advertised
import ./camera { Camera, Confidence, Count, max_number }
import ./estimate
import ./search

// Returns the fewest steps of memory to add so that `target` frames can be advertised, or none if
// no buffer that an Amount can hold is enough.
pub fn extra_steps(camera: Camera, step: Count, target: Count, confidence: Confidence) -> Int? {
  most = (max_number - camera.buffer) / step
  search.least_passing(guess_steps(camera, step, target, confidence, most), most, steps => {
    larger = Camera { ..camera, buffer: camera.buffer + steps * step }
    advertised.rate(larger, target, confidence).count == target
  })
}

fn guess_steps(
  camera: Camera,
  step: Count,
  target: Count,
  confidence: Confidence,
  most: Int,
) -> Int {
  allowed = estimate.allowed_risk(confidence)
  guesses = parallel.map(camera.scenes, scene => parallel.map(camera.cards, card => {
    search.least_passing(0, most, steps => {
      estimate.risk(scene, card, camera.buffer + steps * step, target) <= allowed
    }) else most
  }))

  var guess = 0
  for row in guesses {
    for steps in row { guess = max(guess, steps) }
  }

  guess
}
