// Finds how much larger the buffer has to be for a target count.
import parallel
import ./advertised
import ./camera { Amount, Camera, Confidence, Count, Trial, max_number }
import ./estimate
import ./model { can_advertise }
import ./proofs/milder_bursts
import ./search { Search }

// Whether so many steps of memory are enough to advertise `target` frames, and no fewer are.
pub spec fn are_fewest_steps(
  steps: Int,
  camera: Camera,
  step: Count,
  target: Count,
  confidence: Confidence,
) -> Bool {
  0 <= steps and camera.buffer + steps * step <= max_number and every added in 0..=steps {
    can_advertise(camera, camera.buffer + added * step, target, confidence) == (added == steps)
  }
}

pub proof fn none_needed(
  steps: Int,
  camera: Camera,
  step: Count,
  target: Count,
  confidence: Confidence,
) {
  require are_fewest_steps(steps, camera, step, target, confidence)
  claim (steps == 0) == can_advertise(camera, camera.buffer, target, confidence)
}

// Returns the fewest steps of memory to add so that `target` frames can be advertised, or none if
// no buffer that an Amount can hold is enough.
pub fn extra_steps(camera: Camera, step: Count, target: Count, confidence: Confidence) -> Int? {
  claim if result is some(steps) {
    are_fewest_steps(steps, camera, step, target, confidence)
  } else {
    every steps in 0..=(max_number - camera.buffer) / step {
      not can_advertise(camera, camera.buffer + steps * step, target, confidence)
    }
  }

  most = (max_number - camera.buffer) / step
  var tried = Search.new(guess_steps(camera, step, target, confidence, most), most)
  while not tried.is_done() {
    invariant tried.failing == -1
      or not can_advertise(camera, camera.buffer + tried.failing * step, target, confidence)
    invariant tried.passing == most + 1
      or can_advertise(camera, camera.buffer + tried.passing * step, target, confidence)
    decreases tried.passing - tried.failing

    tried.record(is_enough(camera, camera.buffer + tried.next * step, target, confidence))
  }

  spec failing = tried.failing
  prove every fewer in 0..=failing {
    not can_advertise(camera, camera.buffer + fewer * step, target, confidence)
  } by {
    milder_bursts.milder_advertises_too(
      camera,
      camera.buffer + fewer * step,
      camera.rounding,
      camera.buffer + failing * step,
      target,
      confidence,
    )
  }

  if tried.passing <= most { tried.passing } else { none }
}

fn is_enough(camera: Camera, buffer: Amount, target: Count, confidence: Confidence) -> Bool {
  claim result == can_advertise(camera, buffer, target, confidence)

  advertised.rate(Camera { ..camera, buffer }, target, confidence).count == target
}

fn guess_steps(
  camera: Camera,
  step: Count,
  target: Count,
  confidence: Confidence,
  most: Int,
) -> Int {
  allowed = estimate.allowed_risk(confidence)
  guesses = parallel.map(camera.scenes, scene => parallel.map(camera.cards, card => {
    search.least_passing(0, most, steps => {
      trial = Trial { ..camera.trial(scene, card), buffer: camera.buffer + steps * step }
      estimate.risk(trial, target) <= allowed
    }) else most
  }))

  var guess = 0
  for row in guesses {
    for steps in row { guess = max(guess, steps) }
  }

  guess
}
