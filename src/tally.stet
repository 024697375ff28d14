// The inner loop of the calculation.
import big { Nat, limbs_value, place_value }
import ./camera { Weight }

// Adds `ways` times `weight` to `sum`. It works in place, since `Nat.mul` and `Nat.add` would spend
// most of their time allocating and copying.
pub fn add_product(edit sum: Nat, ways: Nat, weight: Weight) {
  claim sum.value() == (old sum).value() + ways.value() * weight

  if weight == 0 { return }

  Nat { limbs: had } = replace(edit sum, Nat.zero())
  var limbs = had
  if limbs.size < ways.limbs.size {
    limbs.reserve(ways.limbs.size + 1 - limbs.size)
    spec short = limbs
    limbs.grow_to(ways.limbs.size, 0)
    proof big.value_of_zeros(limbs[short.size..])
    proof big.value_of_concat(short, limbs[short.size..])
  }

  carry = add_to_limbs(edit limbs, ways.limbs, u64(weight))
  proof big.value_after_push(limbs, carry)
  if carry > 0 { limbs.push(carry) }
  sum = Nat { limbs }
}

// Returns the carry out of the highest limb.
fn add_to_limbs(edit sum: [u64], ways: [u64], weight: u64) -> u64 {
  require ways.size <= sum.size, weight <= camera.max_number
  claim limbs_value(sum) + place_value(2 * sum.size) * result
    == limbs_value(old sum) + limbs_value(ways) * weight

  var carry: u64 = 0
  for at in 0..sum.size {
    invariant limbs_value(sum) + place_value(2 * at) * carry
      == limbs_value(old sum) + limbs_value(ways[..min(at, ways.size)]) * weight

    limb: u64 = if at < ways.size { ways[at] } else { 0 }
    total = i128(limb) * weight + sum[at] + carry
    proof big.value_after_store(sum, at, u64.wrap(total))
    proof big.limb_and_carry_value(at, u64.wrap(total), total >> 64, total)
    prove limbs_value(ways[..min(at + 1, ways.size)])
        == limbs_value(ways[..min(at, ways.size)]) + place_value(2 * at) * limb by {
      if at < ways.size { big.prefix_value_step(ways, at) }
    }

    sum[at] = u64.wrap(total)
    carry = u64(total >> 64)
  }

  carry
}

test "it agrees with plain multiplication and addition" (a: [u64], b: [u64], weight: Weight) {
  var sum = Nat.from_limbs(a)
  add_product(edit sum, Nat.from_limbs(b), weight)
  expect sum == Nat.from_limbs(a).add(Nat.from_limbs(b).mul(Nat.from_u64(u64(weight))))
}

test "a carry runs through every limb" {
  full = u64.max_value()
  var sum = Nat.from_limbs([full, full, full])
  add_product(edit sum, Nat.from_u64(1), 1)
  expect sum == Nat.from_limbs([0, 0, 0, 1])
}
