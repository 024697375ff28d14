// Finds how much larger the buffer has to be for a target count.
import ./advertised
import ./camera { Camera, Confidence, Count, max_number }
import ./search

// Returns the fewest steps of memory to add so that `target` frames can be advertised, or none if
// no buffer that an Amount can hold is enough.
pub fn extra_steps(camera: Camera, step: Count, target: Count, confidence: Confidence) -> Int? {
  most = (max_number - camera.buffer) / step
  search.least_passing(0, most, steps => {
    larger = Camera { ..camera, buffer: camera.buffer + steps * step }
    advertised.rate(larger, target, confidence).count == target
  })
}
