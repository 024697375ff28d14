// The algebra behind the conversion.
part of plan

// If each weight is its chance's share of `total`, they add up to all the chances' share of it.
proof fn weights_total(sizes: [PictureSize], given: [DescribedSize], total: Int) {
  require sizes.size == given.size
  require every index, size in sizes { given[index].chance.equals(size.weight, total) }
  claim sizes.sum(size => size.weight) * description.total_bottom(given)
    == description.total_top(given) * total
  decreases sizes.size

  if sizes.size > 0 {
    weights_total(sizes[..sizes.size - 1], given[..given.size - 1], total)
  }
}

proof fn spell_lasts(seconds: Fraction, tick: Fraction, chance: Fraction, ends: Int, total: Int) {
  require total > 0, tick.top() > 0, chance.equals(ends, total)
  require chance.equals(tick.top() * seconds.bottom(), tick.bottom() * seconds.top())
  claim conversion.is_average_spell(seconds, ends, total - ends, tick)

  fraction.equal_in_turn(
    ends,
    total,
    chance.top(),
    chance.bottom(),
    tick.top() * seconds.bottom(),
    tick.bottom() * seconds.top(),
  )
}
