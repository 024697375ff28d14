// The terms that the proofs about the model share. They take a frame one size at a time.
import ../camera { PictureSize, Trial }
import ../model { rounded, ways_from }

// What the buffer would hold with a picture of this size on top of `level`.
pub spec fn level_with(size: PictureSize, trial: Trial, level: Int) -> Int {
  rounded(level, trial.rounding) + rounded(size.amount, trial.rounding)
}

// The ways through a picture of this size, and `frames` more.
pub spec fn ways_with(
  size: PictureSize,
  trial: Trial,
  frames: Int,
  level: Int,
  is_paused: Bool,
) -> Int {
  if level_with(size, trial, level) > trial.buffer { return 0 }
  size.weight * ways_from(
    trial,
    frames,
    trial.card.ticks_per_frame,
    level_with(size, trial, level),
    is_paused,
  )
}

// The ways through a frame that's due are the sum of those through each size.
pub proof fn by_size(trial: Trial, frames: Int, level: Int, is_paused: Bool) {
  require frames >= 0
  claim ways_from(trial, frames + 1, 0, level, is_paused)
    == trial.scene.sizes.sum(size => ways_with(size, trial, frames, level, is_paused))
}
