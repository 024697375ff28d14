// Shows that a longer burst is never likelier to last.
import ../camera { Confidence, Trial }
import ../model { all_ways, lasting_ways, meets, period_ways, picture_ways, tick_ways, ways_from }
import ./terms { by_size, level_with, ways_with }

pub proof fn longer_fails_too(trial: Trial, frames: Int, longer: Int, confidence: Confidence) {
  require 1 <= frames <= longer, not meets(trial, frames, confidence)
  claim not meets(trial, longer, confidence)
  decreases longer

  if longer > frames {
    longer_fails_too(trial, frames, longer - 1, confidence)

    // From either first state, one more frame multiplies the lasting ways by no more than it does
    // all the ways.
    one_more_frame(trial, longer - 1, 0, 0, false)
    one_more_frame(trial, longer - 1, 0, 0, true)
    still_below(
      lasting_ways(trial, longer - 1),
      all_ways(trial, longer - 1),
      lasting_ways(trial, longer),
      period_ways(trial),
      confidence.numerator.value(),
      confidence.denominator.value(),
    )
  }
}

// Once a stall is certain, it stays so.
pub proof fn never_lasts_again(trial: Trial, frames: Int, longer: Int) {
  require 1 <= frames <= longer, lasting_ways(trial, frames) == 0
  claim lasting_ways(trial, longer) == 0
  decreases longer

  if longer > frames {
    never_lasts_again(trial, frames, longer - 1)
    one_more_frame(trial, longer - 1, 0, 0, false)
    one_more_frame(trial, longer - 1, 0, 0, true)
  }
}

proof fn still_below(
  lasting: Int,
  all: Int,
  next: Int,
  growth: Int,
  numerator: Int,
  denominator: Int,
) {
  require growth > 0,
    denominator >= 0,
    next <= lasting * growth,
    lasting * denominator < numerator * all
  claim next * denominator < numerator * (all * growth)
}

proof fn one_more_frame(trial: Trial, frames: Int, ticks: Int, level: Int, is_paused: Bool) {
  require frames >= 1, ticks >= 0
  claim ways_from(trial, frames + 1, ticks, level, is_paused)
    <= ways_from(trial, frames, ticks, level, is_paused) * period_ways(trial)
  decreases (frames, ticks)

  if ticks > 0 {
    left = if is_paused { level } else { max(level - trial.card.written_per_tick, 0) }
    one_more_frame(trial, frames, ticks - 1, left, false)
    one_more_frame(trial, frames, ticks - 1, left, true)
  } else {
    wait = trial.card.ticks_per_frame
    prove every size in trial.scene.sizes {
      ways_from(trial, frames, wait, level_with(size, trial, level), is_paused)
        <= ways_from(trial, frames - 1, wait, level_with(size, trial, level), is_paused)
          * period_ways(trial)
    } by {
      if frames > 1 {
        one_more_frame(trial, frames - 1, wait, level_with(size, trial, level), is_paused)
      } else {
        one_frame(trial, wait, level_with(size, trial, level), is_paused)
      }
    }

    sum_le(
      trial.scene.sizes,
      size => ways_with(size, trial, frames, level, is_paused),
      size => period_ways(trial) * ways_with(size, trial, frames - 1, level, is_paused),
    )
    by_size(trial, frames, level, is_paused)
    by_size(trial, frames - 1, level, is_paused)
  }
}

proof fn one_frame(trial: Trial, ticks: Int, level: Int, is_paused: Bool) {
  require ticks >= 0
  claim ways_from(trial, 1, ticks, level, is_paused)
    <= tick_ways(trial).power(ticks) * picture_ways(trial)
  decreases ticks

  if ticks > 0 {
    left = if is_paused { level } else { max(level - trial.card.written_per_tick, 0) }
    one_frame(trial, ticks - 1, left, false)
    one_frame(trial, ticks - 1, left, true)
  }
}
