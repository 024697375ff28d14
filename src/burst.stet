// Follows the buffer and the card through a burst, tick by tick, for one scene on one card.
//
// Each frame period begins with a picture, and then has the card's ticks. A chance is kept as a
// whole number of equally likely ways, so that nothing is ever rounded or divided.
import big { Nat }
import ./camera { Amount, Card, Count, Scene, StateOdds, Weight }
import ./fraction { Fraction }
import ./tally { add_product }

// What has become of the burst by one frame. Both counts are out of `all_ways`.
pub data Frame {
  first_delayed: Nat,  // The earlier frames were accepted, and this one doesn't fit.
  on_time: Nat,        // This frame and all the earlier ones were accepted.
  all_ways: Nat,
} where not all_ways.is_zero()

pub fn Frame.stall_chance(self) -> Fraction {
  Fraction { numerator: @first_delayed, denominator: @all_ways }
}

pub fn Frame.lasting_chance(self) -> Fraction {
  Fraction { numerator: @on_time, denominator: @all_ways }
}

// The ways to reach one level of the buffer without a stall, by the card's state in the next tick.
data Ways { writing: Nat = Nat.zero(), paused: Nat = Nat.zero() }

// Only the levels that can be reached are kept, so a fine unit of memory costs nothing in itself.
type Levels = Map<Amount, Ways>

// Returns each frame's odds, in order. They end early if a stall has become certain.
pub fn follow(scene: Scene, card: Card, buffer: Amount, length: Count) -> List<Frame> {
  var frames = List<Frame>(), levels = Levels()
  var all_ways = as_nat(card.first_tick.total_weight())
  levels[0] = Ways {
    writing: as_nat(card.first_tick.writing),
    paused: as_nat(card.first_tick.paused),
  }

  for _ in 0..length {
    var first_delayed = Nat.zero()
    levels = after_picture(levels, scene, buffer, edit first_delayed)
    all_ways = all_ways.mul(as_nat(scene.total_weight()))
    frames.push(Frame { first_delayed, on_time: count_ways(levels), all_ways })
    if levels.is_empty() { break }

    for _ in 0..card.ticks_per_frame {
      levels = after_tick(levels, card)
      all_ways = all_ways.mul(as_nat(card.after_writing.total_weight()))
    }
  }

  frames
}

// Takes a picture, and adds the ways in which it doesn't fit to `delayed`.
fn after_picture(levels: Levels, scene: Scene, buffer: Amount, edit delayed: Nat) -> Levels {
  var next = Levels()
  for level, ways in levels {
    for size in scene.sizes {
      if level + size.amount <= buffer {
        edit reached = next.get_or_insert(level + size.amount, Ways {})
        add_product(edit reached.writing, ways.writing, size.weight)
        add_product(edit reached.paused, ways.paused, size.weight)
      } else {
        add_product(edit delayed, ways.writing, size.weight)
        add_product(edit delayed, ways.paused, size.weight)
      }
    }
  }

  next
}

// The card writes or waits for one tick, and may then change its state.
fn after_tick(levels: Levels, card: Card) -> Levels {
  var next = Levels()
  for level, ways in levels {
    spread(edit next, max(level - card.written_per_tick, 0), ways.writing, card.after_writing)
    spread(edit next, level, ways.paused, card.after_pausing)
  }

  next
}

// Shares some ways to reach `level` between the card's next states.
fn spread(edit levels: Levels, level: Amount, ways: Nat, odds: StateOdds) {
  // Without this, a card that never pauses would gather levels that can't be reached.
  if ways.is_zero() { return }

  edit reached = levels.get_or_insert(level, Ways {})
  add_product(edit reached.writing, ways, odds.writing)
  add_product(edit reached.paused, ways, odds.paused)
}

fn count_ways(levels: Levels) -> Nat {
  var total = Nat.zero()
  for _, ways in levels {
    add_product(edit total, ways.writing, 1)
    add_product(edit total, ways.paused, 1)
  }

  total
}

fn as_nat(weight: Weight) -> Nat { Nat.from_u64(u64(weight)) }
