// Gathers a scene's pictures by their rounded size, so that the work for each frame depends on how
// many sizes there are, and not on how many shots.
part proofs/bins

import ./camera { PictureSize, Trial, Weight, max_number }
import ./model { rounded, ways_from }

// A rounded size, and the total weight of the pictures that have it.
pub type Bin = MapEntry<Int, Weight>

pub fn gather(trial: Trial) -> List<Bin> {
  claim are_for(result, trial)

  var bins = Map<Int, Weight>()
  for at, size in trial.scene.sizes {
    // The bins have the same odds as the pictures that have been gathered so far.
    invariant stand_for(bins.entry_list(), trial.scene.sizes[..at], trial)

    spec before = bins.entry_list()
    amount = trial.rounding.apply(size.amount)
    bins.get_or_insert(amount, 0) += size.weight
    proof one_more_size(before, trial, at, bins[amount])
  }

  proof all_sizes(bins.entry_list(), trial)
  bins.entry_list()
}
