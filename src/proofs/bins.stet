// Shows that gathering pictures into bins changes no odds.
part of bins

// Whether drawing a picture from the bins has the same odds as drawing it from the scene.
pub spec fn are_for(bins: [Bin], trial: Trial) -> Bool {
  total_weight(bins) == model.picture_ways(trial) and every frames in 0..=max_number {
    every level: Int {
      every is_paused: Bool {
        if rounded(level, trial.rounding) == level {
          ways_through(bins, trial, frames, level, is_paused)
            == ways_from(trial, frames + 1, 0, level, is_paused)
        }
      }
    }
  }
}

pub spec fn total_weight(bins: [Bin]) -> Int { bins.sum(bin => bin.value) }

// The ways through a picture from one of these bins and `frames` more, from a rounded level.
pub spec fn ways_through(
  bins: [Bin],
  trial: Trial,
  frames: Int,
  level: Int,
  is_paused: Bool,
) -> Int {
  bins.sum(bin => bin.value * ways_after(trial, frames, level + bin.key, is_paused))
}

// The ways through `frames` more frames, after a picture that would fill the buffer to `filled`.
pub spec fn ways_after(trial: Trial, frames: Int, filled: Int, is_paused: Bool) -> Int {
  if filled > trial.buffer { return 0 }
  ways_from(trial, frames, trial.card.ticks_per_frame, filled, is_paused)
}

// The same as `ways_through`, for pictures that haven't been gathered.
spec fn ways_among(
  sizes: [PictureSize],
  trial: Trial,
  frames: Int,
  level: Int,
  is_paused: Bool,
) -> Int {
  sizes.sum(
    size => size.weight
      * ways_after(trial, frames, level + rounded(size.amount, trial.rounding), is_paused)
  )
}

spec fn stand_for(bins: [Bin], sizes: [PictureSize], trial: Trial) -> Bool {
  total_weight(bins) == sizes.sum(size => size.weight) and every frames in 0..=max_number {
    every level: Int {
      every is_paused: Bool {
        ways_through(bins, trial, frames, level, is_paused)
          == ways_among(sizes, trial, frames, level, is_paused)
      }
    }
  }
}

proof fn one_more_size(bins: [Bin], trial: Trial, at: Int, weight: Weight) {
  spec sizes = trial.scene.sizes

  require 0 <= at < sizes.size, stand_for(bins, sizes[..at], trial)

  spec amount = rounded(sizes[at].amount, trial.rounding)
  spec after = map_with_entry(bins, amount, weight)

  require weight == sizes[at].weight + (map_get(bins, amount) else 0)

  claim stand_for(after, sizes[..at + 1], trial)

  prove every frames in 0..=max_number {
    every level: Int {
      every is_paused: Bool {
        ways_through(after, trial, frames, level, is_paused)
          == ways_among(sizes[..at + 1], trial, frames, level, is_paused)
      }
    }
  } by {
    map_sum_with(
      bins,
      amount,
      weight,
      bin => bin.value * ways_after(trial, frames, level + bin.key, is_paused),
    )
    prove ways_through(bins, trial, frames, level, is_paused)
      == ways_among(sizes[..at], trial, frames, level, is_paused)
  }
}

proof fn all_sizes(bins: [Bin], trial: Trial) {
  require stand_for(bins, trial.scene.sizes, trial)
  claim are_for(bins, trial)

  prove every frames in 0..=max_number {
    every level: Int {
      every is_paused: Bool {
        if rounded(level, trial.rounding) == level {
          ways_through(bins, trial, frames, level, is_paused)
            == ways_from(trial, frames + 1, 0, level, is_paused)
        }
      }
    }
  } by {
    prove ways_through(bins, trial, frames, level, is_paused)
      == ways_among(trial.scene.sizes, trial, frames, level, is_paused)
  }
}
