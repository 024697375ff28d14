// Warns about a scene whose sizes can fill the buffer to so many levels that a run may be huge.
import io
import ./description { DescribedScene, Description }
import ./fraction { Fraction, whole }

const many_levels = 10_000

pub fn warn_if_needed(given: Description) {
  if scene_needing_grain(given) is some(scene) { warn_about(scene) }
}

pub fn warn_about(scene: Str) {
  io.print_error(
    "stutter: scene \"{scene}\" has fine sizes and no grain, so this may take minutes and "
      + "gigabytes; try a line such as \"grain 1 MB\""
  )
}

// Returns the name of the first fine scene, unless there's a grain.
pub fn scene_needing_grain(given: Description) -> Text? {
  if given.grain is not none { return none }
  given.scenes.first_where(scene => is_fine(scene, given.buffer))?.name
}

// A size with a chance of 0% doesn't count, and a DescribedScene has none.
fn is_fine(scene: DescribedScene, buffer: Fraction) -> Bool {
  first = scene.sizes[0].megabytes
  if scene.sizes.all(size => size.megabytes.compare(first) == 0) { return false }

  var divisor = first
  for size in scene.sizes { divisor = divisor.gcd(size.megabytes) }
  buffer.compare(divisor.mul(whole(many_levels))) >= 0
}
