// Finds a scene whose sizes can fill the buffer to so many levels that a run may be huge.
import ./description { Description, Scene }
import ./fraction { Fraction, whole }

const many_levels = 10_000

// Returns the name of the first fine scene, unless there's a grain.
pub fn scene_needing_grain(given: Description) -> Text? {
  if given.grain is not none { return none }
  given.scenes.first_where(scene => is_fine(scene, given.buffer))?.name
}

// A size with a chance of 0% doesn't count, and a Scene has none.
fn is_fine(scene: Scene, buffer: Fraction) -> Bool {
  first = scene.sizes[0].megabytes
  if scene.sizes.all(size => size.megabytes.compare(first) == 0) { return false }

  var divisor = first
  for size in scene.sizes { divisor = divisor.gcd(size.megabytes) }
  buffer.compare(divisor.mul(whole(many_levels))) >= 0
}
