// Works out everything that a report says, from a description.
part proofs/answers

import parallel
import ./advertised { Rating }
import ./camera { Camera, Rounding, Trial, max_number }
import ./caution { Caution }
import ./conversion
import ./description { Description }
import ./fraction { Fraction, whole }
import ./memory
import ./model
import ./plan { Plan }
import ./proofs/milder_bursts

pub data Answers {
  planned: Plan,
  as_planned: Findings,     // The planned burst is rounded up if there's a grain.
  rounded_down: Findings?,  // With a grain, these show what it may have cost.
  caution: Caution?,
}

// The counts and the extra memory, for one way of rounding a burst.
pub data Findings {
  rating: Rating,
  extra_steps: Int,
  extra_megabytes: Fraction,
  total_megabytes: Fraction,  // This is the buffer, with the extra memory added.
}

pub fn work_out(given: Description) -> Answers {
  claim if succeeds { conversion.is_plan_for(result.planned, given) }
  claim if succeeds {
    result.as_planned.are_for(result.planned.camera, result.planned, given)
  }

  claim if succeeds {
    are_rounded_down_for(result.rounded_down, result.planned, given)
  }

  // A grain never makes a burst look safer.
  claim if succeeds {
    result.never_lasts_more_often() and result.has_ranges_for(given)
  }

  claim if succeeds { caution.is_caution_for(result.caution, given) }

  // Odds that come with no caution were never worked out from a spell of just a few ticks.
  claim if succeeds and result.caution is none {
    every card in result.planned.camera.cards { caution.has_long_spells(card) }
  }

  // Nobody is told to buy memory for a count that they can already advertise, or that they need
  // none for one that they can't.
  claim if succeeds and given.target <= given.burst {
    (result.as_planned.extra_megabytes.top() == 0)
      == (result.as_planned.rating.count >= given.target)
  }

  planned = plan.make(given)
  (as_planned, rounded_down) = parallel.both_complete(
    () => find(planned.camera, planned, given),
    () => find_rounded_down(planned, given),
  )

  tick_caution = caution.find(given)
  proof caution.none_is_safe(tick_caution, given, planned)
  all = Answers { planned, as_planned, rounded_down, caution: tick_caution }
  proof grain_is_safe(all, given)
  all
}

fn find_rounded_down(planned: Plan, given: Description) -> Findings? {
  proved require conversion.is_plan_for(planned, given)
  claim if succeeds { are_rounded_down_for(result, planned, given) }

  :up(grain) = planned.camera.rounding else return none
  find(Camera { ..planned.camera, rounding: :down(grain) }, planned, given)
}

// `camera` is the planned one, with any rounding.
fn find(camera: Camera, planned: Plan, given: Description) -> Findings {
  proved require conversion.is_plan_for(planned, given), camera.buffer == planned.camera.buffer
  claim if succeeds { result.are_for(camera, planned, given) }
  claim if succeeds and given.target <= given.burst {
    (result.extra_megabytes.top() == 0) == (result.rating.count >= given.target)
  }

  rating = advertised.rate(camera, given.burst, given.confidence)
  extra_steps = memory.extra_steps(camera, planned.memory_step, given.target, given.confidence)
    else fail plan.too_much_memory()

  extra_megabytes = given.memory_step.mul(whole(u64(extra_steps)))
  total_megabytes = given.buffer.add(extra_megabytes)
  proof in_units(given, planned, extra_steps, extra_megabytes, total_megabytes)
  prove (extra_megabytes.top() == 0) == (extra_steps == 0)
  proof memory.none_needed(extra_steps, camera, planned.memory_step, given.target, given.confidence)
  Findings { rating, extra_steps, extra_megabytes, total_megabytes }
}

// Whether they have this camera's odds and counts, and the megabytes are the fewest steps that are
// enough for the target.
spec fn Findings.are_for(self, camera: Camera, planned: Plan, given: Description) -> Bool {
  (step, per_megabyte) = (planned.memory_step, planned.per_megabyte.value())
  @rating.has_outlooks_for(camera, given.burst, given.confidence)
    and @rating.has_count_for(camera, given.burst, given.confidence)
    and memory.are_fewest_steps(@extra_steps, camera, step, given.target, given.confidence)
    and @extra_megabytes.equals(@extra_steps * step, per_megabyte)
    and @total_megabytes.equals(camera.buffer + @extra_steps * step, per_megabyte)
}

// Whether there are findings just if there's a grain, and they're for rounding down to it.
spec fn are_rounded_down_for(down: Findings?, planned: Plan, given: Description) -> Bool {
  :up(grain) = planned.camera.rounding else return down is none
  down is some(findings)
    and findings.are_for(Camera { ..planned.camera, rounding: :down(grain) }, planned, given)
}

// Whether no chance of lasting, for any scene on any card, is higher than it is with no rounding.
spec fn Answers.never_lasts_more_often(self) -> Bool {
  camera = @planned.camera
  every scene in camera.scenes {
    every card in camera.cards {
      every frames in 1..=max_number {
        is_no_likelier(
          Trial { scene, card, buffer: camera.buffer, rounding: camera.rounding },
          frames,
        )
      }
    }
  }
}

spec fn is_no_likelier(trial: Trial, frames: Int) -> Bool {
  unrounded = Trial { ..trial, rounding: :exact }
  model.lasting_ways(trial, frames) <= model.lasting_ways(unrounded, frames)
    and model.all_ways(trial, frames) == model.all_ways(unrounded, frames)
}

// Whether the right findings for the unrounded burst lie between those for the two rounded ones.
spec fn Answers.has_ranges_for(self, given: Description) -> Bool {
  down = @rounded_down else return given.grain is none
  every exact: Findings {
    if exact.are_for(Camera { ..@planned.camera, rounding: :exact }, @planned, given) {
      @as_planned.are_no_better_than(exact) and exact.are_no_better_than(down)
    }
  }
}

// Whether no count is higher than the other's, and the extra memory is no less.
spec fn Findings.are_no_better_than(self, other: Findings) -> Bool {
  (extra, other_extra) = (@extra_megabytes, other.extra_megabytes)
  @rating.count <= other.rating.count
    and extra.top() * other_extra.bottom() >= other_extra.top() * extra.bottom()
    and @rating.outlooks.size == other.rating.outlooks.size
    and every s, row in @rating.outlooks {
      row.size == other.rating.outlooks[s].size
        and every c, outlook in row { outlook.count <= other.rating.outlooks[s][c].count }
    }
}

proof fn in_units(given: Description, planned: Plan, steps: Int, extra: Fraction, total: Fraction) {
  spec (step, buffer) = (given.memory_step, given.buffer)
  spec per_megabyte = planned.per_megabyte.value()
  spec sum_top = buffer.top() * extra.bottom() + extra.top() * buffer.bottom()
  spec sum_bottom = buffer.bottom() * extra.bottom()

  require conversion.is_plan_for(planned, given)
  require extra.equals(step.top() * steps, step.bottom()), total.equals(sum_top, sum_bottom)

  claim extra.equals(steps * planned.memory_step, per_megabyte)
  claim total.equals(planned.camera.buffer + steps * planned.memory_step, per_megabyte)

  fraction.equal_in_turn(
    extra.top(),
    extra.bottom(),
    step.top() * steps,
    step.bottom(),
    steps * planned.memory_step,
    per_megabyte,
  )
  fraction.equal_in_turn(
    total.top(),
    total.bottom(),
    sum_top,
    sum_bottom,
    planned.camera.buffer + steps * planned.memory_step,
    per_megabyte,
  )
}
