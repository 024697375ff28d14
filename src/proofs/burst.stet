// The terms in which the steps of the calculation are described.
part of burst

type Entry = MapEntry<Amount, Ways>

// The ways to get from any of these levels through `frames` more frames, the first of which is due
// in `ticks` ticks. Each step of the calculation keeps this the same, for any number of frames.
spec fn onward(entries: [Entry], trial: Trial, frames: Int, ticks: Int) -> Int {
  entries.sum(entry => onward_from(entry, trial, frames, ticks))
}

spec fn onward_from(entry: Entry, trial: Trial, frames: Int, ticks: Int) -> Int {
  entry.value.writing.value() * ways_from(trial, frames, ticks, entry.key, false)
    + entry.value.paused.value() * ways_from(trial, frames, ticks, entry.key, true)
}

spec fn total_ways(entries: [Entry]) -> Int {
  entries.sum(entry => entry.value.writing.value() + entry.value.paused.value())
}

// Whether rounding would leave every one of these levels as it is.
spec fn are_rounded(levels: Levels, trial: Trial) -> Bool {
  every level, _ in levels { model.rounded(level, trial.rounding) == level }
}

proof fn with_no_frames_left(entries: [Entry], trial: Trial, ticks: Int) {
  claim onward(entries, trial, 0, ticks) == total_ways(entries)
}

proof fn one_level_grows(entries: [Entry], level: Amount, after: Ways, writing: Int, paused: Int) {
  spec before = map_get(entries, level)

  require after.writing.value() == writing + (before?.writing.value() else 0)
  require after.paused.value() == paused + (before?.paused.value() else 0)

  claim every trial: Trial {
    every frames in 0..=max_number {
      every ticks in 0..=max_number {
        onward(map_with_entry(entries, level, after), trial, frames, ticks)
          == onward(entries, trial, frames, ticks)
            + writing * ways_from(trial, frames, ticks, level, false)
            + paused * ways_from(trial, frames, ticks, level, true)
      }
    }
  } by {
    map_sum_with(entries, level, after, entry => onward_from(entry, trial, frames, ticks))
  }
}

// A level that's been rounded stays as it is, and has the same ways through a frame that's due.
proof fn rounding_once_is_enough(trial: Trial, level: Int) {
  spec held = model.rounded(level, trial.rounding)

  claim model.rounded(held, trial.rounding) == held
  claim every frames in 1..=max_number {
    every is_paused: Bool {
      ways_from(trial, frames, 0, held, is_paused) == ways_from(trial, frames, 0, level, is_paused)
    }
  }
}
