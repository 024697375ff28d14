// Small scenes, cards and cameras for tests, and a plain way to find their odds.
import ./camera { Camera, Card, PictureSize, Rounding, Scene, StateOdds, Trial }
import ./fraction { Fraction, ratio, whole }

pub type UpTo<most> = u8 where it <= most
pub type Few = UpTo<4>
pub type OneToThree = u8 where 1 <= it <= 3
pub type Eighths = u8 where 1 <= it <= 8  // This is a confidence.

pub data SmallSize { amount: Few, weight: OneToThree }
pub data SmallScene { first: SmallSize, second: SmallSize?, third: SmallSize? }

pub fn SmallScene.scene(self) -> Scene {
  var sizes: List<SmallSize> = [@first]
  if @second is some(size) { sizes.push(size) }
  if @third is some(size) { sizes.push(size) }
  Scene {
    name: "scene",
    sizes: sizes.map(size => PictureSize { amount: size.amount, weight: size.weight }),
  }
}

// Each chance of being paused is in quarters.
pub data SmallCard {
  has_two_ticks: Bool,
  written_per_tick: Few,
  paused_at_first: Few,
  paused_after_writing: Few,
  paused_after_pausing: Few,
}

pub fn SmallCard.card(self) -> Card {
  Card {
    name: "card",
    ticks_per_frame: if @has_two_ticks { 2 } else { 1 },
    written_per_tick: @written_per_tick,
    first_tick: in_quarters(@paused_at_first),
    after_writing: in_quarters(@paused_after_writing),
    after_pausing: in_quarters(@paused_after_pausing),
  }
}

fn in_quarters(paused: Few) -> StateOdds { StateOdds { writing: 4 - paused, paused } }

pub type SmallGrain = u8 where 1 <= it <= 5
pub type SmallRounding = exact | up(SmallGrain) | down(SmallGrain)

// A test that calls this runs with no rounding, as well as with the one that was drawn.
fn SmallRounding.each_rounding(self) -> Rounding {
  drawn: Rounding = match self {
    :exact => :exact
    :up(grain) => :up(grain)
    :down(grain) => :down(grain)
  }

  each(:exact, drawn)
}

// Each test chooses `largest_buffer`, so that bursts of its length often fill the buffer.
pub data SmallTrial<largest_buffer> {
  scene: SmallScene,
  card: SmallCard,
  buffer: UpTo<largest_buffer>,
  rounding: SmallRounding,
}

pub fn SmallTrial.trial(self) -> Trial {
  Trial {
    scene: @scene.scene(),
    card: @card.card(),
    buffer: @buffer,
    rounding: @rounding.each_rounding(),
  }
}

pub data SmallCamera<largest_buffer> {
  scenes: [SmallScene; 2],
  cards: [SmallCard; 2],
  buffer: UpTo<largest_buffer>,
  rounding: SmallRounding,
}

pub fn SmallCamera.camera(self) -> Camera {
  Camera {
    buffer: @buffer,
    scenes: @scenes.map(scene => scene.scene()),
    cards: @cards.map(card => card.card()),
    rounding: @rounding.each_rounding(),
  }
}

// A camera with just the trial's scene and card.
pub fn camera_of(trial: Trial) -> Camera {
  Trial { scene, card, buffer, rounding } = trial
  Camera { buffer, scenes: [scene], cards: [card], rounding }
}

// A scene whose sizes are equally likely.
pub fn even_scene(amounts: [Int]) -> Scene {
  Scene { name: "even", sizes: amounts.map(amount => PictureSize { amount, weight: 1 }) }
}

// A card that never pauses, with one tick for each frame.
pub fn steady_card(written_per_tick: Int) -> Card {
  always = StateOdds { writing: 1, paused: 0 }
  Card {
    name: "steady",
    ticks_per_frame: 1,
    written_per_tick,
    first_tick: always,
    after_writing: always,
    after_pausing: always,
  }
}

// One way that a burst can have gone so far.
data History { chance: Fraction, used: Int, is_paused: Bool }

fn branch(edit histories: List<History>, from: History, odds: StateOdds) {
  for (is_paused, weight) in [(false, odds.writing), (true, odds.paused)] {
    if weight == 0 { continue }
    chance = from.chance.mul(ratio(u64(weight), u64(odds.writing + odds.paused)))
    histories.push(History { ..from, chance, is_paused })
  }
}

// Counts up or down, a unit at a time, until it reaches a multiple of the grain.
fn stepped(amount: Int, rounding: Rounding) -> Int {
  match rounding {
    :up(grain) if amount % grain != 0 => stepped(amount + 1, rounding)
    :down(grain) if amount % grain != 0 => stepped(amount - 1, rounding)
    else => amount
  }
}

// Lists every history separately, and returns the chance that each frame is the first delayed one.
pub fn listed_stalls(trial: Trial, length: Int) -> List<Fraction> {
  Trial { scene, card, buffer, rounding } = trial
  var stalls = List<Fraction>(), histories = List<History>()
  branch(edit histories, History { chance: whole(1), used: 0, is_paused: false }, card.first_tick)
  for frame in 0..length {
    for _ in 0..(if frame == 0 { 0 } else { card.ticks_per_frame }) {
      for history in replace(edit histories, []) {
        if history.is_paused {
          branch(edit histories, history, card.after_pausing)
        } else {
          used = history.used - min(history.used, card.written_per_tick)
          branch(edit histories, History { ..history, used }, card.after_writing)
        }
      }
    }

    var stall = whole(0)
    for history in replace(edit histories, []) {
      for size in scene.sizes {
        chance = history.chance.mul(ratio(u64(size.weight), u64(scene.sizes.sum(s => s.weight))))
        (used, amount) = (stepped(history.used, rounding), stepped(size.amount, rounding))
        if amount > buffer - used {
          stall = stall.add(chance)
        } else {
          histories.push(History { ..history, chance, used: used + amount })
        }
      }
    }

    stalls.push(stall)
  }

  stalls
}
