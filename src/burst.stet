// Follows the buffer and the card through a burst, tick by tick, for one scene on one card.
//
// Each frame period begins with a picture, and then has the card's ticks. A chance is kept as a
// whole number of equally likely ways, so that it's always exact. Only amounts of memory are
// rounded, and only if there's a grain.
part proofs/burst

import big { Nat }
import ./bins { Bin, ways_through }
import ./camera { Amount, Card, Count, Scene, StateOdds, Trial, Weight, max_number }
import ./fraction { Fraction }
import ./model { ways_from }
import ./tally { add_product }

// What has become of the burst by one frame. Both counts are out of `all_ways`.
pub data Frame {
  first_delayed: Nat,  // The earlier frames were accepted, and this one doesn't fit.
  on_time: Nat,        // This frame and all the earlier ones were accepted.
  all_ways: Nat,
} where not all_ways.is_zero()

pub fn Frame.stall_chance(self) -> Fraction {
  Fraction { numerator: @first_delayed, denominator: @all_ways }
}

pub fn Frame.lasting_chance(self) -> Fraction {
  Fraction { numerator: @on_time, denominator: @all_ways }
}

// The ways to reach one level of the buffer without a stall, by the card's state in the next tick.
data Ways { writing: Nat = Nat.zero(), paused: Nat = Nat.zero() }

// Only the levels that can be reached are kept, so a fine unit of memory costs nothing in itself.
type Levels = Map<Amount, Ways>

// The ways to have stalled at any of these frames, on the last one's scale, if each frame's scale
// is `growth` times the one before.
pub spec fn stalled_ways(frames: [Frame], growth: Int) -> Int {
  last = frames.last() else return 0
  stalled_ways(frames[..frames.size - 1], growth) * growth + last.first_delayed.value()
}

// Whether these are exactly the model's odds for the first frames of a burst.
pub spec fn are_odds_of(frames: [Frame], trial: Trial) -> Bool {
  every index, frame in frames {
    frame.first_delayed.value() == model.delayed_ways(trial, index + 1)
      and frame.on_time.value() == model.lasting_ways(trial, index + 1)
      and frame.all_ways.value() == model.all_ways(trial, index + 1)
  }
}

// Whether there's a frame for all of the burst, or for all of it until a stall is certain.
pub spec fn cover_burst(frames: [Frame], length: Int) -> Bool {
  1 <= frames.size <= length
    and (frames.size == length or frames[frames.size - 1].on_time.value() == 0)
}

// Returns each frame's odds, in order. They end early if a stall has become certain.
pub fn follow(trial: Trial, length: Count) -> List<Frame> {
  claim cover_burst(result, length)
  claim are_odds_of(result, trial)

  // At every frame, the chances of each stall so far and of lasting total exactly one.
  claim every index, frame in result {
    stalled_ways(result[..index + 1], model.period_ways(trial)) + frame.on_time.value()
      == frame.all_ways.value()
  }

  sizes = bins.gather(trial)
  var frames = List<Frame>(), levels = Levels()
  var all_ways = as_nat(trial.card.first_tick.total_weight())
  spread(edit levels, 0, Nat.from_u64(1), trial.card.first_tick)
  for done in 0..length {
    invariant frames.size == done and are_rounded(levels, trial)
    invariant every more in 1..=max_number - done {
      onward(levels.entry_list(), trial, more, 0) == model.lasting_ways(trial, done + more)
    }

    invariant all_ways.value() * model.picture_ways(trial) == model.all_ways(trial, done + 1)
    invariant stalled_ways(frames, model.period_ways(trial)) * model.period_ways(trial)
        + total_ways(levels.entry_list()) * model.picture_ways(trial)
      == model.all_ways(trial, done + 1)
    invariant are_odds_of(frames, trial)
    invariant done == 0
      or total_ways(levels.entry_list()) * model.picture_ways(trial)
        == model.lasting_ways(trial, done) * model.period_ways(trial)
    invariant every index, frame in frames {
      stalled_ways(frames[..index + 1], model.period_ways(trial)) + frame.on_time.value()
        == frame.all_ways.value()
    }

    var first_delayed = Nat.zero()
    levels = after_picture(levels, sizes, trial, edit first_delayed)
    all_ways = all_ways.mul(as_nat(trial.scene.total_weight()))
    proof with_no_frames_left(levels.entry_list(), trial, trial.card.ticks_per_frame)
    frames.push(Frame { first_delayed, on_time: count_ways(levels), all_ways })
    if levels.is_empty() { break }

    wait_for_next_frame(edit levels, edit all_ways, trial)
  }

  frames
}

fn wait_for_next_frame(edit levels: Levels, edit all_ways: Nat, trial: Trial) {
  spec growth = model.tick_ways(trial).power(trial.card.ticks_per_frame)
  claim every frames in 1..=max_number {
    onward(levels.entry_list(), trial, frames, 0)
      == onward(old levels.entry_list(), trial, frames, trial.card.ticks_per_frame)
  }

  claim total_ways(levels.entry_list()) == total_ways(old levels.entry_list()) * growth
  claim all_ways.value() == (old all_ways).value() * growth
  claim are_rounded(levels, trial)

  ticks = trial.card.ticks_per_frame
  for done in 0..ticks {
    invariant every frames in 1..=max_number {
      onward(levels.entry_list(), trial, frames, ticks - done)
        == onward(old levels.entry_list(), trial, frames, ticks)
    }

    levels = after_tick(levels, trial)
    all_ways = all_ways.mul(as_nat(trial.card.after_writing.total_weight()))
  }

  if trial.rounding != :exact { levels = after_rounding(levels, trial) }
}

// Rounds what the buffer holds, now that a frame is due.
fn after_rounding(levels: Levels, trial: Trial) -> Levels {
  claim are_rounded(result, trial)
  claim total_ways(result.entry_list()) == total_ways(levels.entry_list())
  claim every frames in 1..=max_number {
    onward(result.entry_list(), trial, frames, 0) == onward(levels.entry_list(), trial, frames, 0)
  }

  var next = Levels()
  for level, ways in levels {
    invariant total_ways(next.entry_list()) + total_ways(_rest.entry_list())
      == total_ways(levels.entry_list())
    invariant every frames in 1..=max_number {
      onward(next.entry_list(), trial, frames, 0) + onward(_rest.entry_list(), trial, frames, 0)
        == onward(levels.entry_list(), trial, frames, 0)
    }

    proof rounding_once_is_enough(trial, level)
    reach(edit next, trial.rounding.apply(level), ways.writing, 1, ways.paused, 1)
  }

  next
}

// Takes a picture, and adds the ways in which it doesn't fit to `delayed`.
fn after_picture(levels: Levels, sizes: [Bin], trial: Trial, edit delayed: Nat) -> Levels {
  proved require bins.are_for(sizes, trial), are_rounded(levels, trial)
  claim every frames in 0..=max_number {
    onward(result.entry_list(), trial, frames, trial.card.ticks_per_frame)
      == onward(levels.entry_list(), trial, frames + 1, 0)
  }

  claim total_ways(result.entry_list()) + delayed.value()
    == (old delayed).value() + total_ways(levels.entry_list()) * model.picture_ways(trial)

  var next = Levels()
  for level, ways in levels {
    invariant every frames in 0..=max_number {
      onward(next.entry_list(), trial, frames, trial.card.ticks_per_frame)
          + onward(_rest.entry_list(), trial, frames + 1, 0)
        == onward(levels.entry_list(), trial, frames + 1, 0)
    }

    invariant total_ways(next.entry_list())
        + delayed.value()
        + total_ways(_rest.entry_list()) * model.picture_ways(trial)
      == (old delayed).value() + total_ways(levels.entry_list()) * model.picture_ways(trial)

    add_picture(edit next, edit delayed, level, ways, sizes, trial)
  }

  next
}

// Tries each size of picture on top of one level.
fn add_picture(
  edit next: Levels,
  edit delayed: Nat,
  level: Amount,
  ways: Ways,
  sizes: [Bin],
  trial: Trial,
) {
  proved require bins.are_for(sizes, trial), model.rounded(level, trial.rounding) == level
  claim every frames in 0..=max_number {
    onward(next.entry_list(), trial, frames, trial.card.ticks_per_frame)
      == onward(old next.entry_list(), trial, frames, trial.card.ticks_per_frame)
        + ways.writing.value() * ways_from(trial, frames + 1, 0, level, false)
        + ways.paused.value() * ways_from(trial, frames + 1, 0, level, true)
  }

  claim total_ways(next.entry_list()) + delayed.value()
    == total_ways(old next.entry_list())
      + (old delayed).value()
      + (ways.writing.value() + ways.paused.value()) * model.picture_ways(trial)

  for at, size in sizes {
    invariant every frames in 0..=max_number {
      onward(next.entry_list(), trial, frames, trial.card.ticks_per_frame)
        == onward(old next.entry_list(), trial, frames, trial.card.ticks_per_frame)
          + ways.writing.value() * ways_through(sizes[..at], trial, frames, level, false)
          + ways.paused.value() * ways_through(sizes[..at], trial, frames, level, true)
    }

    invariant total_ways(next.entry_list()) + delayed.value()
      == total_ways(old next.entry_list())
        + (old delayed).value()
        + (ways.writing.value() + ways.paused.value()) * bins.total_weight(sizes[..at])

    (amount, weight) = (size.key, size.value)
    if level + amount <= trial.buffer {
      reach(edit next, level + amount, ways.writing, weight, ways.paused, weight)
    } else {
      add_product(edit delayed, ways.writing, weight)
      add_product(edit delayed, ways.paused, weight)
    }
  }
}

// The card writes or waits for one tick, and may then change its state.
fn after_tick(levels: Levels, trial: Trial) -> Levels {
  claim every frames in 1..=max_number {
    every ticks in 0..=max_number {
      onward(result.entry_list(), trial, frames, ticks)
        == onward(levels.entry_list(), trial, frames, ticks + 1)
    }
  }

  claim total_ways(result.entry_list()) == total_ways(levels.entry_list()) * model.tick_ways(trial)

  card = trial.card
  var next = Levels()
  for level, ways in levels {
    invariant every frames in 1..=max_number {
      every ticks in 0..=max_number {
        onward(next.entry_list(), trial, frames, ticks)
            + onward(_rest.entry_list(), trial, frames, ticks + 1)
          == onward(levels.entry_list(), trial, frames, ticks + 1)
      }
    }

    invariant total_ways(next.entry_list())
        + total_ways(_rest.entry_list()) * model.tick_ways(trial)
      == total_ways(levels.entry_list()) * model.tick_ways(trial)

    spread(edit next, max(level - card.written_per_tick, 0), ways.writing, card.after_writing)
    spread(edit next, level, ways.paused, card.after_pausing)
  }

  next
}

// Shares some ways to reach `level` between the card's next states.
fn spread(edit levels: Levels, level: Amount, ways: Nat, odds: StateOdds) {
  // Without this, a card that never pauses would gather levels that can't be reached.
  if ways.is_zero() { return }

  reach(edit levels, level, ways, odds.writing, ways, odds.paused)
}

// Adds a product to each of a level's two counts.
fn reach(
  edit levels: Levels,
  level: Amount,
  writing: Nat,
  writing_weight: Weight,
  paused: Nat,
  paused_weight: Weight,
) {
  claim every trial: Trial {
    every frames in 0..=max_number {
      every ticks in 0..=max_number {
        onward(levels.entry_list(), trial, frames, ticks)
          == onward(old levels.entry_list(), trial, frames, ticks)
            + writing.value() * writing_weight * ways_from(trial, frames, ticks, level, false)
            + paused.value() * paused_weight * ways_from(trial, frames, ticks, level, true)
      }
    }
  }

  claim total_ways(levels.entry_list())
    == total_ways(old levels.entry_list())
      + writing.value() * writing_weight
      + paused.value() * paused_weight

  claim every other, _ in levels { other == level or (old levels).has(other) }

  edit reached = levels.get_or_insert(level, Ways {})
  add_product(edit reached.writing, writing, writing_weight)
  add_product(edit reached.paused, paused, paused_weight)

  prove identical(
    levels.entry_list(),
    map_with_entry(old levels.entry_list(), level, levels[level]),
  )
  proof one_level_grows(
    old levels.entry_list(),
    level,
    levels[level],
    writing.value() * writing_weight,
    paused.value() * paused_weight,
  )
}

fn count_ways(levels: Levels) -> Nat {
  claim result.value() == total_ways(levels.entry_list())

  var total = Nat.zero()
  for _, ways in levels {
    add_product(edit total, ways.writing, 1)
    add_product(edit total, ways.paused, 1)
  }

  total
}

fn as_nat(weight: Weight) -> Nat { Nat.from_u64(u64(weight)) }
