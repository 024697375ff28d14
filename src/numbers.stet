// Writes exact numbers for people to read.
import big { Nat }
import ./fraction { Fraction, ratio, whole }

const million = 1_000_000

// Whether `count` is the whole number of millionths that's nearest to the chance, on the given side
// of it.
spec fn is_rounded(count: Int, chance: Fraction, rounds_up: Bool) -> Bool {
  excess = count * chance.bottom() - chance.top() * 1_000_000
  if rounds_up { 0 <= excess < chance.bottom() } else { -chance.bottom() < excess <= 0 }
}

// Reads a percentage such as 3.1250%, in millionths.
spec fn read_percent(text: [u8]) -> Int? {
  point = text.size - 6
  if point < 1 or text[point] != '.' or text[point + 5] != '%' { return none }
  (try parsed_int(text[..point])) * 10_000 + (try parsed_int(text[point + 1..point + 5]))
}

// Whether what a reader takes from `text` is true of the chance, or errs only on the given side.
pub spec fn is_percent_for(text: [u8], chance: Fraction, rounds_up: Bool) -> Bool {
  (top, bottom) = (chance.top(), chance.bottom())
  if text == "0%" { return top == 0 }
  if text == "100%" { return top == bottom }
  if text == "<0.0001%" { return 0 < top * 1_000_000 < bottom }
  if text == ">99.9999%" { return 0 < (bottom - top) * 1_000_000 < bottom }
  read_percent(text) is some(count)
    and 0 < count < 1_000_000
    and is_rounded(count, chance, rounds_up)
}

// Returns a chance in millionths, rounded up or down.
fn millionths(chance: Fraction, rounds_up: Bool) -> Int {
  require chance.numerator.compare(chance.denominator) <= 0
  claim is_rounded(result, chance, rounds_up)

  division = chance.numerator.mul(Nat.from_u64(million)).div_rem(chance.denominator)
    else panic("a denominator isn't zero")
  below = Int(division.quotient.to_u64() else panic("a chance is at most 1"))
  if rounds_up and not division.remainder.is_zero() { below + 1 } else { below }
}

// Writes a chance to four places of a percent. Only the impossible is 0%, and only the certain is
// 100%.
pub fn percent(chance: Fraction, rounds_up: Bool) -> Text {
  require chance.numerator.compare(chance.denominator) <= 0
  claim is_percent_for(result, chance, rounds_up)

  if chance.is_zero() { return "0%" }
  if chance.compare(whole(1)) == 0 { return "100%" }
  if is_negligible(chance) { return "<0.0001%" }
  if chance.compare(ratio(million - 1, million)) > 0 { return ">99.9999%" }
  rounded = millionths(chance, rounds_up)
  four_places(rounded)
}

fn four_places(count: Int) -> Text {
  require 0 < count < million
  claim read_percent(result) == count
  claim result.size >= 7 and '0' <= result[0] <= '9'

  "{count / 10_000}.{(count % 10_000).zero_pad(4)}%"
}

// Returns true if a chance is too small to show as a percentage.
pub fn is_negligible(chance: Fraction) -> Bool { chance.compare(ratio(1, million)) < 0 }

// Writes a number with all of its decimal places, or as a fraction if they'd never end.
pub fn decimal(number: Fraction) -> Text {
  // If the denominator divides any power of ten, it divides this one.
  places = number.denominator.bit_length()
  division = number.numerator.mul(Nat.from_u64(10).pow(places)).div_rem(number.denominator)
    else panic("a denominator isn't zero")
  if not division.remainder.is_zero() { return number.exact_text() }

  digits = division.quotient.decimal().pad_start(places + 1, '0')
  point = digits.size - places
  "{digits[..point]}.{digits[point..]}".without_trailing_zeros()
}
