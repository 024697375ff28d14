// Finds the cards whose spells last for so few ticks that a burst can look longer than it is.
import big { Nat }
import ./description { Card, Description, Positive }
import ./fraction

// A card is coarse if either of its spells averages fewer ticks than this.
pub const enough_ticks = 10

pub data Caution {
  coarse_cards: List<Text>,  // These are their names, in the description's order.
  ticks_per_frame: Nat,      // This is the least that leaves no card coarse, and may exceed an Int.
}

// Returns none if no card is coarse.
pub fn find(given: Description) -> Caution? {
  ticks_per_frame = Nat.from_u64(u64(given.ticks_per_frame))
  var coarse_cards = List<Text>(), suggested = ticks_per_frame
  for card in given.cards {
    needed = needed_for_card(card, given.frame_rate)
    if needed.compare(ticks_per_frame) > 0 { coarse_cards.push(card.name) }
    suggested = larger(suggested, needed)
  }

  if coarse_cards.is_empty() { return none }
  Caution { coarse_cards, ticks_per_frame: suggested }
}

// Returns the fewest ticks per frame with which the card isn't coarse.
fn needed_for_card(card: Card, frame_rate: Positive) -> Nat {
  pausing = card.pausing else return Nat.from_u64(1)
  larger(
    needed_for_spell(pausing.writes_for, frame_rate),
    needed_for_spell(pausing.pauses_for, frame_rate),
  )
}

fn needed_for_spell(seconds: Positive, frame_rate: Positive) -> Nat {
  frames = seconds.mul(frame_rate)
  fraction.whole(enough_ticks).div(frames).rounded_up()
}

fn larger(first: Nat, second: Nat) -> Nat {
  if first.compare(second) >= 0 { first } else { second }
}
