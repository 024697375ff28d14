// The algebra behind the caution.
part of caution

// A spell is short with just those ticks per frame that are below 10 over its length in frames.
proof fn short_below(
  seconds: Fraction,
  frame_rate: Fraction,
  frames: Fraction,
  exact: Fraction,
  needed: Int,
  ticks: Int,
) {
  spec (top, bottom) = (seconds.top() * frame_rate.top(), seconds.bottom() * frame_rate.bottom())

  require frames.equals(top, bottom), exact.equals(10 * frames.bottom(), frames.top())
  require (needed - 1) * exact.bottom() < exact.top() <= needed * exact.bottom()

  claim is_short(seconds, frame_rate, ticks) == (ticks < needed)

  below_either(ticks, exact.top(), exact.bottom(), 10 * bottom, top)
}

// If a/b is c/d, then a number is below both or neither.
proof fn below_either(number: Int, a: Int, b: Int, c: Int, d: Int) {
  require b > 0, d > 0, a * d == c * b
  claim (number * b < a) == (number * d < c)
}

pub proof fn none_is_safe(found: Caution?, given: Description, planned: Plan) {
  require is_caution_for(found, given), conversion.is_plan_for(planned, given)
  claim if found is none {
    every card in planned.camera.cards { has_long_spells(card) }
  }

  if found is none {
    prove every index, card in planned.camera.cards { has_long_spells(card) } by {
      card_is_safe(card, given.cards[index], given, planned)
    }
  }
}

proof fn card_is_safe(card: Card, described: DescribedCard, given: Description, planned: Plan) {
  spec tick = planned.tick

  require given.frame_rate.equals(tick.bottom(), tick.top() * given.ticks_per_frame)
  require conversion.is_card_for(card, described, tick, planned.per_megabyte.value())
  require not is_coarse(described, given.frame_rate, given.ticks_per_frame)

  claim has_long_spells(card)

  if described.pausing is some(pausing) {
    seldom_ends(
      pausing.writes_for, card.after_writing.paused, card.after_writing.writing, given, tick,
    )
    seldom_ends(
      pausing.pauses_for, card.after_pausing.writing, card.after_pausing.paused, given, tick,
    )
  }
}

proof fn seldom_ends(
  seconds: Fraction,
  ends: Int,
  goes_on: Int,
  given: Description,
  tick: Fraction,
) {
  require given.frame_rate.equals(tick.bottom(), tick.top() * given.ticks_per_frame)
  require conversion.is_average_spell(seconds, ends, goes_on, tick)
  require not is_short(seconds, given.frame_rate, given.ticks_per_frame)
  claim 9 * ends <= goes_on

  prove seconds.top() * tick.bottom() >= 10 * seconds.bottom() * tick.top()
}
