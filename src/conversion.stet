// What it means for a plan to be the camera that was described. Only claims use this. It works back
// from the whole numbers to megabytes, seconds and chances, and shares no code with the conversion.
import ./camera { Card, Rounding, Scene, StateOdds }
import ./description { DescribedCard, DescribedScene, Description, Pausing }
import ./fraction { Fraction }
import ./plan { Plan }

pub spec fn is_plan_for(planned: Plan, given: Description) -> Bool {
  per_megabyte = planned.per_megabyte.value()
  (scenes, cards) = (planned.camera.scenes, planned.camera.cards)
  given.frame_rate.equals(planned.tick.bottom(), planned.tick.top() * given.ticks_per_frame)
    and given.buffer.equals(planned.camera.buffer, per_megabyte)
    and given.memory_step.equals(planned.memory_step, per_megabyte)
    and is_rounding_for(planned.camera.rounding, given, per_megabyte)
    and scenes.size == given.scenes.size
    and cards.size == given.cards.size
    and (every index, scene in scenes { is_scene_for(scene, given.scenes[index], per_megabyte) })
    and every index, card in cards {
      card.ticks_per_frame == given.ticks_per_frame
        and is_card_for(card, given.cards[index], planned.tick, per_megabyte)
    }
}

// A burst is rounded up to the described grain, and isn't rounded at all if there's none.
spec fn is_rounding_for(rounding: Rounding, given: Description, per_megabyte: Int) -> Bool {
  grain = given.grain else return rounding == :exact
  rounding is :up(units) and grain.equals(units, per_megabyte)
}

// Each size has its described amount, and its share of all the weight is its described chance.
pub spec fn is_scene_for(scene: Scene, given: DescribedScene, per_megabyte: Int) -> Bool {
  all_weight = scene.sizes.sum(size => size.weight)
  scene.name == given.name
    and scene.sizes.size == given.sizes.size
    and every index, size in scene.sizes {
      given.sizes[index].megabytes.equals(size.amount, per_megabyte)
        and given.sizes[index].chance.equals(size.weight, all_weight)
    }
}

pub spec fn is_card_for(
  card: Card,
  given: DescribedCard,
  tick: Fraction,
  per_megabyte: Int,
) -> Bool {
  card.name == given.name
    and given.speed.equals(card.written_per_tick * tick.bottom(), per_megabyte * tick.top())
    and if given.pausing is some(pausing) {
      is_start_for(card.first_tick, pausing)
        and is_average_spell(
          pausing.writes_for, card.after_writing.paused, card.after_writing.writing, tick,
        )
        and is_average_spell(
          pausing.pauses_for, card.after_pausing.writing, card.after_pausing.paused, tick,
        )
    } else {
      card.first_tick.paused == 0 and card.after_writing.paused == 0
    }
}

// Whether a spell lasts for `seconds` on average, if after each tick it ends or goes on with these
// weights.
pub spec fn is_average_spell(seconds: Fraction, ends: Int, goes_on: Int, tick: Fraction) -> Bool {
  seconds.equals((ends + goes_on) * tick.top(), ends * tick.bottom())
}

pub spec fn is_start_for(odds: StateOdds, pausing: Pausing) -> Bool {
  (writes_for, pauses_for) = (pausing.writes_for, pausing.pauses_for)
  match pausing.start {
    :writing => odds.paused == 0
    :paused => odds.writing == 0
    // The two weights are in proportion to the two spells.
    :either => odds.writing * pauses_for.top() * writes_for.bottom()
      == odds.paused * writes_for.top() * pauses_for.bottom()
  }
}
