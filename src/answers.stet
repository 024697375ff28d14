// Works out everything that a report says, from a description.
import ./advertised { Rating }
import ./caution { Caution }
import ./conversion
import ./description { Description }
import ./fraction { Fraction, whole }
import ./memory
import ./plan { Plan }

pub data Answers {
  planned: Plan,
  rating: Rating,
  extra_steps: Int,
  extra_megabytes: Fraction,
  total_megabytes: Fraction,  // This is the buffer, with the extra memory added.
  caution: Caution?,
}

pub fn work_out(given: Description) -> Answers {
  claim if succeeds { conversion.is_plan_for(result.planned, given) }
  claim if succeeds {
    result.rating.has_outlooks_for(result.planned.camera, given.burst, given.confidence)
      and result.rating.has_count_for(result.planned.camera, given.burst, given.confidence)
  }

  claim if succeeds { result.has_memory_for(given) }
  claim if succeeds { caution.is_caution_for(result.caution, given) }

  // Odds that come with no caution were never worked out from a spell of just a few ticks.
  claim if succeeds and result.caution is none {
    every card in result.planned.camera.cards { caution.has_long_spells(card) }
  }

  // Nobody is told to buy memory for a count that they can already advertise, or that they need
  // none for one that they can't.
  claim if succeeds and given.target <= given.burst {
    (result.extra_megabytes.top() == 0) == (result.rating.count >= given.target)
  }

  planned = plan.make(given)
  rating = advertised.rate(planned.camera, given.burst, given.confidence)
  extra_steps = memory.extra_steps(
    planned.camera, planned.memory_step, given.target, given.confidence,
  ) else fail plan.too_much_memory()

  extra_megabytes = given.memory_step.mul(whole(u64(extra_steps)))
  total_megabytes = given.buffer.add(extra_megabytes)
  proof in_units(given, planned, extra_steps, extra_megabytes, total_megabytes)
  prove (extra_megabytes.top() == 0) == (extra_steps == 0)
  proof memory.none_needed(
    extra_steps, planned.camera, planned.memory_step, given.target, given.confidence,
  )
  found = caution.find(given)
  proof caution.none_is_safe(found, given, planned)
  Answers { planned, rating, extra_steps, extra_megabytes, total_megabytes, caution: found }
}

// Whether the megabytes are the fewest steps that are enough for the target.
spec fn Answers.has_memory_for(self, given: Description) -> Bool {
  (camera, step) = (@planned.camera, @planned.memory_step)
  per_megabyte = @planned.per_megabyte.value()
  memory.are_fewest_steps(@extra_steps, camera, step, given.target, given.confidence)
    and @extra_megabytes.equals(@extra_steps * step, per_megabyte)
    and @total_megabytes.equals(camera.buffer + @extra_steps * step, per_megabyte)
}

proof fn in_units(given: Description, planned: Plan, steps: Int, extra: Fraction, total: Fraction) {
  spec (step, buffer) = (given.memory_step, given.buffer)
  spec per_megabyte = planned.per_megabyte.value()
  spec sum_top = buffer.top() * extra.bottom() + extra.top() * buffer.bottom()
  spec sum_bottom = buffer.bottom() * extra.bottom()

  require conversion.is_plan_for(planned, given)
  require extra.equals(step.top() * steps, step.bottom()), total.equals(sum_top, sum_bottom)

  claim extra.equals(steps * planned.memory_step, per_megabyte)
  claim total.equals(planned.camera.buffer + steps * planned.memory_step, per_megabyte)

  fraction.equal_in_turn(
    extra.top(),
    extra.bottom(),
    step.top() * steps,
    step.bottom(),
    steps * planned.memory_step,
    per_megabyte,
  )
  fraction.equal_in_turn(
    total.top(),
    total.bottom(),
    sum_top,
    sum_bottom,
    planned.camera.buffer + steps * planned.memory_step,
    per_megabyte,
  )
}
