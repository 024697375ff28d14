// Turns a description's megabytes, seconds and fractions into whole numbers, with no rounding.
import big { Nat }
import ./camera { Camera, Card, Count, PictureSize, Scene, StateOdds }
import ./description { Description, Mistake, Pausing }
import ./fraction { Fraction, common_denominator, whole }

// `memory_step` is in the same unit as the camera's amounts.
pub data Plan { camera: Camera, memory_step: Count }

pub fn make(given: Description) -> Plan {
  tick = whole(1).div(given.frame_rate.mul(whole(u64(given.ticks_per_frame))))
  var amounts: List<Fraction> = [given.buffer, given.memory_step]
  for scene in given.scenes { amounts.append(scene.sizes.map(size => size.megabytes)) }
  for card in given.cards { amounts.push(card.speed.mul(tick)) }
  per_megabyte = common_denominator(amounts)

  Plan {
    camera: Camera {
      buffer: amount(given.buffer, per_megabyte),
      scenes: given.scenes.map(scene => make_scene(scene, per_megabyte)),
      cards: given.cards.map(card => make_card(card, given.ticks_per_frame, tick, per_megabyte)),
    },
    memory_step: amount(given.memory_step, per_megabyte),
  }
}

fn make_scene(scene: description.Scene, per_megabyte: Nat) -> Scene {
  total = total_weight(scene.sizes.map(size => size.chance), scene.line)
  sizes = scene.sizes.map(size => PictureSize {
    amount: amount(size.megabytes, per_megabyte),
    weight: weight(size.chance, total),
  })

  Scene { name: scene.name, sizes }
}

fn make_card(
  card: description.Card,
  ticks_per_frame: Count,
  tick: Fraction,
  per_megabyte: Nat,
) -> Card {
  writing = StateOdds { writing: 1, paused: 0 }
  steady = Card {
    name: card.name,
    ticks_per_frame,
    written_per_tick: amount(card.speed.mul(tick), per_megabyte),
    first_tick: writing,
    after_writing: writing,
    after_pausing: writing,
  }

  pausing = card.pausing else return steady
  if [pausing.writes_for, pausing.pauses_for].any(spell => spell.compare(tick) < 0) {
    fail Mistake {
      line: card.line,
      message: "card \"{card.name}\" writes or pauses for less than a tick, so raise ticks-per-frame",
    }
  }

  // A spell that ends after each tick with a chance of 1 in n lasts for n ticks on average.
  (stops, resumes) = (tick.div(pausing.writes_for), tick.div(pausing.pauses_for))
  total = total_weight([stops, resumes], card.line)
  (stop, resume) = (weight(stops, total), weight(resumes, total))
  Card {
    ..steady,
    first_tick: first_tick(pausing, card.line),
    after_writing: StateOdds { writing: total - stop, paused: stop },
    after_pausing: StateOdds { writing: resume, paused: total - resume },
  }
}

fn first_tick(pausing: Pausing, line: Int) -> StateOdds {
  is_paused = match pausing.start {
    :writing => whole(0)
    :paused => whole(1)
    :either => pausing.pauses_for.div(pausing.writes_for.add(pausing.pauses_for))
  }

  total = total_weight([is_paused], line)
  paused = weight(is_paused, total)
  StateOdds { writing: total - paused, paused }
}

fn amount(megabytes: Fraction, per_megabyte: Nat) -> Int {
  camera.small_number(megabytes.numerator_over(per_megabyte)) else fail too_much_memory()
}

pub fn too_much_memory() -> Mistake {
  Mistake {
    line: none,
    message: "the amounts of memory are too large to count, or need too fine a unit",
  }
}

fn total_weight(chances: [Fraction], line: Int) -> Int {
  camera.small_number(common_denominator(chances))
    else fail Mistake { line, message: "these odds are too fine to count, so use fewer digits" }
}

fn weight(chance: Fraction, total: Int) -> Int {
  camera.small_number(chance.numerator_over(Nat.from_u64(u64(total))))
    else panic("a chance is at most 1, so its weight is at most the total")
}
