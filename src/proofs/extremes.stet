// Checks the model itself against two things that are true of any camera, whatever its odds.
part of model

// A buffer never takes more than it can hold, plus what the card could have written by then. Only
// rounding down can lose some of what it holds.
pub proof fn too_much_always_stalls(trial: Trial, frames: Int, smallest: Amount) {
  spec per_frame = trial.card.ticks_per_frame * trial.card.written_per_tick

  require trial.rounding is not :down(_)
  require frames >= 1, every size in trial.scene.sizes { size.amount >= smallest }
  require frames * smallest > trial.buffer + (frames - 1) * per_frame

  claim lasting_ways(trial, frames) == 0

  overflows(trial, frames, 0, 0, false, smallest)
  overflows(trial, frames, 0, 0, true, smallest)
}

// Pictures that would all fit together are never delayed, unless they're rounded up.
pub proof fn enough_room_never_stalls(trial: Trial, frames: Int, largest: Amount) {
  require trial.rounding is not :up(_)
  require frames >= 1, every size in trial.scene.sizes { size.amount <= largest }
  require frames * largest <= trial.buffer
  claim lasting_ways(trial, frames) == all_ways(trial, frames)

  all_fit(trial, frames, 0, 0, false, largest)
  all_fit(trial, frames, 0, 0, true, largest)
  all_ways_is_a_product(trial, frames)
}

proof fn overflows(
  trial: Trial,
  frames: Int,
  ticks: Int,
  level: Int,
  is_paused: Bool,
  smallest: Amount,
) {
  spec card = trial.card

  require trial.rounding is not :down(_)
  require frames >= 1, ticks >= 0, every size in trial.scene.sizes { size.amount >= smallest }
  require level + frames * smallest
    > trial.buffer + (ticks + (frames - 1) * card.ticks_per_frame) * card.written_per_tick

  claim ways_from(trial, frames, ticks, level, is_paused) == 0

  decreases (frames, ticks)

  if ticks > 0 {
    left = if is_paused { level } else { max(level - card.written_per_tick, 0) }
    overflows(trial, frames, ticks - 1, left, false, smallest)
    overflows(trial, frames, ticks - 1, left, true, smallest)
  } else if frames > 1 {
    prove every size in trial.scene.sizes {
      ways_from(trial, frames - 1, card.ticks_per_frame, level_with(size, trial, level), is_paused)
        == 0
    } by {
      overflows(
        trial,
        frames - 1,
        card.ticks_per_frame,
        level_with(size, trial, level),
        is_paused,
        smallest,
      )
    }
  }
}

// All the ways through `frames` frames, if the first is due in `ticks` ticks.
spec fn ways_in_all(trial: Trial, frames: Int, ticks: Int) -> Int {
  decreases (frames, ticks)

  if frames <= 0 { return 1 }
  if ticks > 0 {
    return tick_ways(trial) * ways_in_all(trial, frames, ticks - 1)
  }

  picture_ways(trial) * ways_in_all(trial, frames - 1, trial.card.ticks_per_frame)
}

proof fn all_fit(
  trial: Trial,
  frames: Int,
  ticks: Int,
  level: Int,
  is_paused: Bool,
  largest: Amount,
) {
  spec card = trial.card

  require trial.rounding is not :up(_)
  require frames >= 0,
    ticks >= 0,
    level >= 0,
    every size in trial.scene.sizes { size.amount <= largest }
  require level + frames * largest <= trial.buffer

  claim ways_from(trial, frames, ticks, level, is_paused) == ways_in_all(trial, frames, ticks)

  decreases (frames, ticks)

  if frames > 0 and ticks > 0 {
    left = if is_paused { level } else { max(level - card.written_per_tick, 0) }
    all_fit(trial, frames, ticks - 1, left, false, largest)
    all_fit(trial, frames, ticks - 1, left, true, largest)
  } else if frames > 0 {
    rest = ways_in_all(trial, frames - 1, card.ticks_per_frame)
    prove every size in trial.scene.sizes {
      ways_with(size, trial, frames - 1, level, is_paused) == rest * size.weight
    } by {
      all_fit(
        trial,
        frames - 1,
        card.ticks_per_frame,
        level_with(size, trial, level),
        is_paused,
        largest,
      )
    }

    sum_scaled(
      trial.scene.sizes,
      rest,
      size => size.weight,
      size => ways_with(size, trial, frames - 1, level, is_paused),
    )
    by_size(trial, frames - 1, level, is_paused)
  }
}

proof fn ticks_multiply(trial: Trial, frames: Int, ticks: Int) {
  require frames >= 1, ticks >= 0
  claim ways_in_all(trial, frames, ticks)
    == tick_ways(trial).power(ticks) * ways_in_all(trial, frames, 0)
  decreases ticks

  if ticks > 0 { ticks_multiply(trial, frames, ticks - 1) }
}

proof fn all_ways_is_a_product(trial: Trial, frames: Int) {
  spec first = trial.card.first_tick

  require frames >= 1

  claim all_ways(trial, frames) == (first.writing + first.paused) * ways_in_all(trial, frames, 0)

  decreases frames

  if frames > 1 {
    all_ways_is_a_product(trial, frames - 1)
    ticks_multiply(trial, frames - 1, trial.card.ticks_per_frame)
  }
}
