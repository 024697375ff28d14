// Finds the cards whose spells last for so few ticks that a burst can look longer than it is.
part proofs/caution

import big { Nat }
import ./camera { Card }
import ./conversion
import ./description { DescribedCard, Description, Positive }
import ./fraction { Fraction, whole }
import ./plan { Plan }

// A card is coarse if either of its spells averages fewer ticks than this.
pub const enough_ticks = 10

pub data Caution {
  coarse_cards: List<Text>,  // These are their names, in the description's order.
  ticks_per_frame: Nat,      // This is the least that leaves no card coarse, and may exceed an Int.
}

// Whether a spell of so many seconds is less than 10 ticks.
spec fn is_short(seconds: Fraction, frame_rate: Fraction, ticks_per_frame: Int) -> Bool {
  seconds.top() * frame_rate.top() * ticks_per_frame < 10 * seconds.bottom() * frame_rate.bottom()
}

spec fn is_coarse(card: DescribedCard, frame_rate: Fraction, ticks_per_frame: Int) -> Bool {
  pausing = card.pausing else return false
  is_short(pausing.writes_for, frame_rate, ticks_per_frame)
    or is_short(pausing.pauses_for, frame_rate, ticks_per_frame)
}

spec fn coarse_among(cards: [DescribedCard], given: Description) -> [DescribedCard] {
  cards.filter(card => is_coarse(card, given.frame_rate, given.ticks_per_frame))
}

// Whether it names every coarse card and no other, and some card is coarse with just those numbers
// of ticks per frame that are below its suggestion.
pub spec fn is_caution_for(found: Caution?, given: Description) -> Bool {
  coarse = coarse_among(given.cards, given)
  caution = found else return coarse.size == 0
  coarse.size > 0
    and caution.coarse_cards == coarse.map(card => card.name)
    and caution.ticks_per_frame.value() > given.ticks_per_frame
    and every ticks: Int {
      if ticks >= 1 {
        given.cards.any(card => is_coarse(card, given.frame_rate, ticks))
          == (ticks < caution.ticks_per_frame.value())
      }
    }
}

// Whether a card, as the calculation sees it, never pauses, or ends each spell after a tick with a
// chance of at most 1 in 10.
pub spec fn has_long_spells(card: Card) -> Bool {
  (writing, pausing) = (card.after_writing, card.after_pausing)
  (card.first_tick.paused == 0 and writing.paused == 0)
    or (9 * writing.paused <= writing.writing and 9 * pausing.writing <= pausing.paused)
}

// Returns none if no card is coarse.
pub fn find(given: Description) -> Caution? {
  claim is_caution_for(result, given)

  ticks_per_frame = Nat.from_u64(u64(given.ticks_per_frame))
  var coarse_cards = List<Text>(), suggested = ticks_per_frame
  for index, card in given.cards {
    invariant coarse_cards == coarse_among(given.cards[..index], given).map(other => other.name)
    invariant suggested.value() >= given.ticks_per_frame
    invariant coarse_cards.is_empty() == (suggested.value() == given.ticks_per_frame)
    invariant every ticks: Int {
      if ticks >= 1 and (ticks >= given.ticks_per_frame or not coarse_cards.is_empty()) {
        given.cards[..index].any(other => is_coarse(other, given.frame_rate, ticks))
          == (ticks < suggested.value())
      }
    }

    needed = needed_for_card(card, given.frame_rate)
    if needed.compare(ticks_per_frame) > 0 { coarse_cards.push(card.name) }
    suggested = larger(suggested, needed)
  }

  if coarse_cards.is_empty() { return none }
  Caution { coarse_cards, ticks_per_frame: suggested }
}

// Returns the fewest ticks per frame with which the card isn't coarse.
fn needed_for_card(card: DescribedCard, frame_rate: Positive) -> Nat {
  claim every ticks: Int {
    if ticks >= 1 {
      is_coarse(card, frame_rate, ticks) == (ticks < result.value())
    }
  }

  pausing = card.pausing else return Nat.from_u64(1)
  larger(
    needed_for_spell(pausing.writes_for, frame_rate),
    needed_for_spell(pausing.pauses_for, frame_rate),
  )
}

fn needed_for_spell(seconds: Positive, frame_rate: Positive) -> Nat {
  claim every ticks: Int {
    is_short(seconds, frame_rate, ticks) == (ticks < result.value())
  }

  frames = seconds.mul(frame_rate)
  exact = whole(enough_ticks).div(frames)
  needed = exact.rounded_up()
  prove every ticks: Int {
    is_short(seconds, frame_rate, ticks) == (ticks < needed.value())
  } by {
    short_below(seconds, frame_rate, frames, exact, needed.value(), ticks)
  }

  needed
}

fn larger(first: Nat, second: Nat) -> Nat {
  if first.compare(second) >= 0 { first } else { second }
}
