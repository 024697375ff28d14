// What the odds are, as a sum over every way that a burst can go. Only claims use this, and it
// shares no code with the calculation.
part proofs/extremes

import ./camera { Amount, Camera, Confidence, Rounding, Trial }
import ./proofs/terms { by_size, level_with, ways_with }

// What an amount counts as: itself, or the nearest multiple of the grain on the given side of it.
pub spec fn rounded(amount: Int, rounding: Rounding) -> Int {
  claim if amount >= 0 { result >= 0 }
  claim match rounding {
    :exact => result == amount
    :up(grain) => result.floor_mod(grain) == 0 and amount <= result < amount + grain
    :down(grain) => result.floor_mod(grain) == 0 and amount - grain < result <= amount
  }

  match rounding {
    :exact => amount
    :up(grain) => amount.ceil_div(grain) * grain
    :down(grain) => amount.floor_div(grain) * grain
  }
}

// The ways in which the next `frames` frames are all accepted, if the first is due in `ticks` ticks
// and the buffer holds `level`. Each history counts as the product of its outcomes' weights.
pub spec fn ways_from(trial: Trial, frames: Int, ticks: Int, level: Int, is_paused: Bool) -> Int {
  claim result >= 0
  decreases (frames, ticks)

  card = trial.card
  if frames <= 0 { return 1 }
  if ticks > 0 {
    odds = if is_paused { card.after_pausing } else { card.after_writing }
    left = if is_paused { level } else { max(level - card.written_per_tick, 0) }
    return odds.writing * ways_from(trial, frames, ticks - 1, left, false)
      + odds.paused * ways_from(trial, frames, ticks - 1, left, true)
  }

  trial.scene.sizes.sum(size => {
    filled = rounded(level, trial.rounding) + rounded(size.amount, trial.rounding)
    if filled <= trial.buffer {
      size.weight * ways_from(trial, frames - 1, card.ticks_per_frame, filled, is_paused)
    } else {
      0
    }
  })
}

// The ways in which the first `frames` frames of a burst are all accepted.
pub spec fn lasting_ways(trial: Trial, frames: Int) -> Int {
  first = trial.card.first_tick
  first.writing * ways_from(trial, frames, 0, 0, false)
    + first.paused * ways_from(trial, frames, 0, 0, true)
}

// The ways in which this frame is the first delayed one: it's reached, but the burst doesn't last
// through it. They're out of `all_ways(trial, frame)`.
pub spec fn delayed_ways(trial: Trial, frame: Int) -> Int {
  if frame <= 1 { return all_ways(trial, 1) - lasting_ways(trial, 1) }
  lasting_ways(trial, frame - 1) * period_ways(trial) - lasting_ways(trial, frame)
}

// The ways in which the first delayed frame is any from `first` to `last`, out of
// `all_ways(trial, last)`.
pub spec fn delayed_between(trial: Trial, first: Int, last: Int) -> Int {
  decreases max(last - first + 1, 0)

  if last < first { return 0 }
  delayed_between(trial, first, last - 1) * period_ways(trial) + delayed_ways(trial, last)
}

// All the ways that the first `frames` frames can go, for 1 frame or more.
pub spec fn all_ways(trial: Trial, frames: Int) -> Int {
  claim result > 0

  first = trial.card.first_tick
  if frames <= 1 { return (first.writing + first.paused) * picture_ways(trial) }
  all_ways(trial, frames - 1) * period_ways(trial)
}

pub spec fn picture_ways(trial: Trial) -> Int { trial.scene.sizes.sum(size => size.weight) }

pub spec fn tick_ways(trial: Trial) -> Int {
  trial.card.after_writing.writing + trial.card.after_writing.paused
}

// The ways to get from just after one picture to just after the next.
pub spec fn period_ways(trial: Trial) -> Int {
  tick_ways(trial).power(trial.card.ticks_per_frame) * picture_ways(trial)
}

// Whether the chance that the first `frames` frames are all accepted is at least the confidence.
pub spec fn meets(trial: Trial, frames: Int, confidence: Confidence) -> Bool {
  lasting_ways(trial, frames) * confidence.denominator.value()
    >= confidence.numerator.value() * all_ways(trial, frames)
}

// Whether that holds for every scene on every card, if the camera is given this buffer.
pub spec fn can_advertise(
  camera: Camera,
  buffer: Amount,
  frames: Int,
  confidence: Confidence,
) -> Bool {
  every scene in camera.scenes {
    every card in camera.cards {
      meets(Trial { scene, card, buffer, rounding: camera.rounding }, frames, confidence)
    }
  }
}
