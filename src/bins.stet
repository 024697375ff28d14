// Gathers a scene's pictures by their rounded size, so that the work for each frame depends on how
// many sizes there are, and not on how many shots.
import ./camera { Trial, Weight }

// The total weight of the pictures that have each size, once they're rounded.
pub type Bins = Map<Int, Weight>

pub fn gather(trial: Trial) -> Bins {
  var bins = Bins()
  for size in trial.scene.sizes {
    bins.get_or_insert(trial.rounding.apply(size.amount), 0) += size.weight
  }

  bins
}
