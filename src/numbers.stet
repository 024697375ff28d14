// Writes exact numbers for people to read.
import big { Nat }
import ./fraction { Fraction, ratio, whole }

const million = 1_000_000

// Returns a chance in millionths, rounded up or down.
pub fn millionths(chance: Fraction, rounds_up: Bool) -> Int {
  require chance.numerator.compare(chance.denominator) <= 0

  division = chance.numerator.mul(Nat.from_u64(million)).div_rem(chance.denominator)
    else panic("a denominator isn't zero")
  below = Int(division.quotient.to_u64() else panic("a chance is at most 1"))
  if rounds_up and not division.remainder.is_zero() { below + 1 } else { below }
}

// Writes a chance to four places of a percent. Only the impossible is 0%, and only the certain is
// 100%.
pub fn percent(chance: Fraction, rounds_up: Bool) -> Text {
  if chance.is_zero() { return "0%" }
  if chance.compare(whole(1)) == 0 { return "100%" }
  if is_negligible(chance) { return "<0.0001%" }
  if chance.compare(ratio(million - 1, million)) > 0 { return ">99.9999%" }
  rounded = millionths(chance, rounds_up)
  "{rounded / 10_000}.{(rounded % 10_000).zero_pad(4)}%"
}

// Returns true if a chance is too small to show as a percentage.
pub fn is_negligible(chance: Fraction) -> Bool { chance.compare(ratio(1, million)) < 0 }

// Writes a number with all of its decimal places, or as a fraction if they'd never end.
pub fn decimal(number: Fraction) -> Text {
  // If the denominator divides any power of ten, it divides this one.
  places = number.denominator.bit_length()
  division = number.numerator.mul(Nat.from_u64(10).pow(places)).div_rem(number.denominator)
    else panic("a denominator isn't zero")
  if not division.remainder.is_zero() { return number.exact_text() }

  digits = division.quotient.decimal().pad_start(places + 1, '0')
  point = digits.size - places
  "{digits[..point]}.{digits[point..]}".without_trailing_zeros()
}
