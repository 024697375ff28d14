// The inner loop of the calculation.
import big { Nat }
import ./camera { Weight }

// Adds `ways` times `weight` to `sum`. It works in place, since `Nat.mul` and `Nat.add` would spend
// most of their time allocating and copying.
pub fn add_product(edit sum: Nat, ways: Nat, weight: Weight) {
  if weight == 0 { return }

  Nat { limbs: had } = replace(edit sum, Nat.zero())
  var limbs = had
  if limbs.size < ways.limbs.size {
    limbs.reserve(ways.limbs.size + 1 - limbs.size)
    limbs.grow_to(ways.limbs.size, 0)
  }

  carry = add_to_limbs(edit limbs, ways.limbs, u64(weight))
  if carry > 0 { limbs.push(carry) }
  sum = Nat { limbs }
}

// Returns the carry out of the highest limb.
fn add_to_limbs(edit sum: [u64], ways: [u64], weight: u64) -> u64 {
  require ways.size <= sum.size, weight <= camera.max_number

  var carry: u64 = 0
  for at in 0..sum.size {
    limb: u64 = if at < ways.size { ways[at] } else { 0 }
    total = i128(limb) * weight + sum[at] + carry
    sum[at] = u64.wrap(total)
    carry = u64(total >> 64)
  }

  carry
}

test "it agrees with plain multiplication and addition" (a: [u64], b: [u64], weight: Weight) {
  var sum = Nat.from_limbs(a)
  add_product(edit sum, Nat.from_limbs(b), weight)
  expect sum == Nat.from_limbs(a).add(Nat.from_limbs(b).mul(Nat.from_u64(u64(weight))))
}

test "a carry runs through every limb" {
  full = u64.max_value()
  var sum = Nat.from_limbs([full, full, full])
  add_product(edit sum, Nat.from_u64(1), 1)
  expect sum == Nat.from_limbs([0, 0, 0, 1])
}
