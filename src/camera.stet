// A camera as the calculation sees it, in whole numbers: time in ticks, memory in a unit that
// divides every size, and chances as weights.
import big { Nat }
import ./fraction { Fraction }
import ./model

// The largest amount or weight. It leaves room to add a few of them in an Int.
pub const max_number = 1 << 60

// An amount of memory.
pub type Amount = Int where 0 <= it <= max_number

// An outcome's chance is its weight, divided by the total weight of it and its alternatives.
pub type Weight = Int where 0 <= it <= max_number

pub type Count = Int where 1 <= it <= max_number

// Returns none if the number is too large to be an amount, a weight or a count.
pub fn small_number(number: Nat) -> Int? {
  value = try number.to_u64()
  if value <= max_number { Int(value) } else { none }
}

pub data PictureSize { amount: Amount, weight: Count }

pub data Scene { name: Text, sizes: List<PictureSize> }
  where 1 <= sizes.sum(size => size.weight) <= max_number

pub fn Scene.total_weight(self) -> Weight { @sizes.sum(size => size.weight) }

// The odds of each state that a card may be in.
pub data StateOdds { writing: Weight, paused: Weight } where 1 <= writing + paused <= max_number

pub fn StateOdds.total_weight(self) -> Weight { @writing + @paused }

pub data Card {
  name: Text,
  ticks_per_frame: Count,
  written_per_tick: Amount,
  first_tick: StateOdds,
  after_writing: StateOdds,
  after_pausing: StateOdds,
} where after_writing.total_weight() == after_pausing.total_weight()

// How sure the company wants to be of a count.
pub type Confidence = Fraction where not it.is_zero()

// What's done to each picture's size, and to what the buffer holds when a frame is due. They're
// left as they are, or go up or down to a multiple of a grain.
pub type Rounding = exact | up(Count) | down(Count)

// The result may be too large for an Amount, and then it fits in no buffer.
pub fn Rounding.apply(self, amount: Amount) -> Int {
  claim result == model.rounded(amount, self)

  match self {
    :exact => amount
    :up(grain) => amount.round_up(grain)
    :down(grain) => amount - amount % grain
  }
}

pub data Camera {
  buffer: Amount,
  scenes: List<Scene>,
  cards: List<Card>,
  rounding: Rounding = :exact,
}

// One scene on one card, with a buffer of some size.
pub data Trial { scene: Scene, card: Card, buffer: Amount, rounding: Rounding }

pub fn Camera.trial(self, scene: Scene, card: Card) -> Trial {
  Trial { scene, card, buffer: @buffer, rounding: @rounding }
}
