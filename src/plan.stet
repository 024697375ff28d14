// Turns a description's megabytes, seconds and fractions into whole numbers, with no rounding.
part proofs/plan

import big { Nat }
import ./camera { Camera, Card, Count, PictureSize, Scene, StateOdds }
import ./conversion
import ./description {
  DescribedCard, DescribedScene, DescribedSize, Description, Mistake, Pausing, Positive,
}
import ./fraction { Fraction, common_denominator, whole }

pub data Plan {
  camera: Camera,
  memory_step: Count,  // This is in the same unit as the camera's amounts.
  per_megabyte: Nat,   // So many of those units make 1 MB.
  tick: Fraction,      // A tick lasts for so many seconds.
}

pub fn make(given: Description) -> Plan {
  claim if succeeds { conversion.is_plan_for(result, given) }

  tick = tick_length(given.frame_rate, given.ticks_per_frame)
  var amounts: List<Fraction> = [given.buffer, given.memory_step]
  if given.grain is some(grain) { amounts.push(grain) }
  for scene in given.scenes { amounts.append(scene.sizes.map(size => size.megabytes)) }
  for card in given.cards { amounts.push(card.speed.mul(tick)) }
  per_megabyte = common_denominator(amounts)

  Plan {
    camera: Camera {
      buffer: amount(given.buffer, per_megabyte),
      scenes: given.scenes.map(scene => make_scene(scene, per_megabyte)),
      cards: given.cards.map(card => make_card(card, given.ticks_per_frame, tick, per_megabyte)),
      rounding: if given.grain is some(grain) { :up(amount(grain, per_megabyte)) } else { :exact },
    },
    memory_step: amount(given.memory_step, per_megabyte),
    per_megabyte,
    tick,
  }
}

fn tick_length(frame_rate: Positive, ticks_per_frame: Count) -> Fraction {
  claim frame_rate.equals(result.bottom(), result.top() * ticks_per_frame)

  ticks_per_second = frame_rate.mul(whole(u64(ticks_per_frame)))
  tick = whole(1).div(ticks_per_second)
  proof fraction.equal_in_turn(
    tick.bottom(),
    tick.top(),
    ticks_per_second.top(),
    ticks_per_second.bottom(),
    frame_rate.top() * ticks_per_frame,
    frame_rate.bottom(),
  )
  tick
}

fn make_scene(scene: DescribedScene, per_megabyte: Nat) -> Scene {
  proved require per_megabyte.value() > 0
  claim if succeeds { conversion.is_scene_for(result, scene, per_megabyte.value()) }

  total = total_weight(scene.sizes.map(size => size.chance), scene.line)
  sizes = scene.sizes.map(size => PictureSize {
    amount: amount(size.megabytes, per_megabyte),
    weight: weight(size.chance, total),
  })

  prove every index, size in sizes {
    scene.sizes[index].megabytes.equals(size.amount, per_megabyte.value())
      and scene.sizes[index].chance.equals(size.weight, total)
  }

  proof weights_total(sizes, scene.sizes, total)
  Scene { name: scene.name, sizes }
}

fn make_card(
  card: DescribedCard,
  ticks_per_frame: Count,
  tick: Fraction,
  per_megabyte: Nat,
) -> Card {
  proved require per_megabyte.value() > 0 and tick.top() > 0
  claim if succeeds {
    result.ticks_per_frame == ticks_per_frame
      and conversion.is_card_for(result, card, tick, per_megabyte.value())
  }

  writing = StateOdds { writing: 1, paused: 0 }
  steady = Card {
    name: card.name,
    ticks_per_frame,
    written_per_tick: amount(card.speed.mul(tick), per_megabyte),
    first_tick: writing,
    after_writing: writing,
    after_pausing: writing,
  }

  pausing = card.pausing else return steady
  if [pausing.writes_for, pausing.pauses_for].any(spell => spell.compare(tick) < 0) {
    fail Mistake {
      line: card.line,
      message: "card \"{card.name}\" writes or pauses for less than a tick, so raise ticks-per-frame",
    }
  }

  // A spell that ends after each tick with a chance of 1 in n lasts for n ticks on average.
  (stops, resumes) = (tick.div(pausing.writes_for), tick.div(pausing.pauses_for))
  total = total_weight([stops, resumes], card.line)
  (stop, resume) = (weight(stops, total), weight(resumes, total))
  proof spell_lasts(pausing.writes_for, tick, stops, stop, total)
  proof spell_lasts(pausing.pauses_for, tick, resumes, resume, total)
  Card {
    ..steady,
    first_tick: first_tick(pausing, card.line),
    after_writing: StateOdds { writing: total - stop, paused: stop },
    after_pausing: StateOdds { writing: resume, paused: total - resume },
  }
}

fn first_tick(pausing: Pausing, line: Int) -> StateOdds {
  claim if succeeds { conversion.is_start_for(result, pausing) }

  is_paused = match pausing.start {
    :writing => whole(0)
    :paused => whole(1)
    :either => paused_share(pausing.writes_for, pausing.pauses_for)
  }

  total = total_weight([is_paused], line)
  paused = weight(is_paused, total)

  StateOdds { writing: total - paused, paused }
}

// Returns the share of its time for which a card is paused, in the long run.
fn paused_share(writes_for: Positive, pauses_for: Positive) -> Fraction {
  spec writing_part = writes_for.top() * pauses_for.bottom()
  spec paused_part = pauses_for.top() * writes_for.bottom()
  claim result.equals(paused_part, writing_part + paused_part)

  both = writes_for.add(pauses_for)
  share = pauses_for.div(both)
  proof fraction.equal_in_turn(
    share.top(),
    share.bottom(),
    pauses_for.top() * both.bottom(),
    pauses_for.bottom() * both.top(),
    paused_part,
    writing_part + paused_part,
  )
  share
}

fn amount(megabytes: Fraction, per_megabyte: Nat) -> Int {
  claim if succeeds {
    result * megabytes.bottom() == megabytes.top() * per_megabyte.value()
  }

  camera.small_number(megabytes.numerator_over(per_megabyte)) else fail too_much_memory()
}

pub fn too_much_memory() -> Mistake {
  Mistake {
    line: none,
    message: "the amounts of memory are too large to count, or need too fine a unit",
  }
}

fn total_weight(chances: [Fraction], line: Int) -> Int {
  claim if succeeds { result > 0 }

  camera.small_number(common_denominator(chances))
    else fail Mistake { line, message: "these odds are too fine to count, so use fewer digits" }
}

fn weight(chance: Fraction, total: Int) -> Int {
  claim result * chance.bottom() == chance.top() * total

  camera.small_number(chance.numerator_over(Nat.from_u64(u64(total))))
    else panic("a chance is at most 1, so its weight is at most the total")
}
