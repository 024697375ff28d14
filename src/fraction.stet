// Exact fractions that are 0 or more. Every chance and every measurement is one of these.
import big { Nat }

// It needn't be in lowest terms, which are slow to find for long numbers. So use `compare` to
// compare values, and not `==`.
pub data Fraction { numerator: Nat, denominator: Nat } where not denominator.is_zero()

// The numerator and the denominator, for claims.
pub spec fn Fraction.top(self) -> Int { @numerator.value() }

pub spec fn Fraction.bottom(self) -> Int {
  claim result > 0

  @denominator.value()
}

// Whether its value is `top` / `bottom`.
pub spec fn Fraction.equals(self, top: Int, bottom: Int) -> Bool {
  bottom > 0 and @top() * bottom == top * @bottom()
}

// If a/b is c/d, and that's e/f, then a/b is e/f.
pub proof fn equal_in_turn(a: Int, b: Int, c: Int, d: Int, e: Int, f: Int) {
  require d > 0, a * d == c * b, c * f == e * d
  claim a * f == e * b
}

// A sum is the same however its first term is written.
pub proof fn sum_equals(sum: Fraction, first: Fraction, second: Fraction, top: Int, bottom: Int) {
  spec sum_top = first.top() * second.bottom() + second.top() * first.bottom()
  spec sum_bottom = first.bottom() * second.bottom()

  require sum.equals(sum_top, sum_bottom), first.equals(top, bottom)

  claim sum.equals(top * second.bottom() + second.top() * bottom, bottom * second.bottom())
}

pub fn ratio(numerator: u64, denominator: u64) -> Fraction {
  require denominator > 0
  claim result.top() == numerator and result.bottom() == denominator

  Fraction { numerator: Nat.from_u64(numerator), denominator: Nat.from_u64(denominator) }
}

pub fn whole(number: u64) -> Fraction { ratio(number, 1) }

// Reads a number such as 12, 29.97 or 1/3.
pub fn parse(text: Str) -> Fraction? {
  if text.cut('/') is (above, some(below)) {
    numerator = try Nat.parse_decimal(above)
    denominator = try Nat.parse_decimal(below)
    if denominator.is_zero() { return none }
    return Fraction { numerator, denominator }
  }

  (units, after_point) = text.cut('.')
  if units.is_empty() or after_point == "" { return none }
  decimals = after_point else ""
  numerator = try Nat.parse_decimal("{units}{decimals}")
  Fraction { numerator, denominator: Nat.from_u64(10).pow(decimals.size) }
}

pub fn Fraction.is_zero(self) -> Bool { @numerator.is_zero() }

// Returns -1, 0 or 1, as this is less than, equal to or more than `other`.
pub fn Fraction.compare(self, other: Fraction) -> Int {
  spec difference = @top() * other.bottom() - other.top() * @bottom()
  claim result == if difference < 0 { -1 } else if difference == 0 { 0 } else { 1 }

  @numerator.mul(other.denominator).compare(other.numerator.mul(@denominator))
}

pub fn Fraction.add(self, other: Fraction) -> Fraction {
  claim result.equals(@top() * other.bottom() + other.top() * @bottom(), @bottom() * other.bottom())

  Fraction {
    numerator: @numerator.mul(other.denominator).add(other.numerator.mul(@denominator)),
    denominator: @denominator.mul(other.denominator),
  }.reduced()
}

pub fn Fraction.mul(self, other: Fraction) -> Fraction {
  claim result.equals(@top() * other.top(), @bottom() * other.bottom())

  Fraction {
    numerator: @numerator.mul(other.numerator),
    denominator: @denominator.mul(other.denominator),
  }.reduced()
}

pub fn Fraction.div(self, divisor: Fraction) -> Fraction {
  require not divisor.is_zero()
  claim result.equals(@top() * divisor.bottom(), @bottom() * divisor.top())

  @mul(Fraction { numerator: divisor.denominator, denominator: divisor.numerator })
}

// Returns the largest amount that goes into both a whole number of times.
pub fn Fraction.gcd(self, other: Fraction) -> Fraction {
  Fraction {
    numerator: @numerator.mul(other.denominator).gcd(other.numerator.mul(@denominator)),
    denominator: @denominator.mul(other.denominator),
  }.reduced()
}

// Returns the least whole number that's no less than this.
pub fn Fraction.rounded_up(self) -> Nat {
  claim (result.value() - 1) * @bottom() < @top() <= result.value() * @bottom()

  division = @numerator.div_rem(@denominator) else panic("a denominator isn't zero")
  if division.remainder.is_zero() { return division.quotient }
  division.quotient.add(Nat.from_u64(1))
}

// Returns the same value in lowest terms.
pub fn Fraction.reduced(self) -> Fraction {
  claim result.equals(@top(), @bottom())

  common = @numerator.gcd(@denominator)
  Fraction {
    numerator: divide_exactly(@numerator, common),
    denominator: divide_exactly(@denominator, common),
  }
}

// Returns the least number that makes each of these fractions whole when multiplied by it.
pub fn common_denominator(fractions: [Fraction]) -> Nat {
  claim result.value() > 0

  var common = Nat.from_u64(1)
  for fraction in fractions {
    denominator = fraction.reduced().denominator
    common = common.mul(divide_exactly(denominator, denominator.gcd(common)))
  }

  common
}

// Returns the numerator that this has over `denominator`, which comes from `common_denominator`.
pub fn Fraction.numerator_over(self, denominator: Nat) -> Nat {
  claim result.value() * @bottom() == @top() * denominator.value()

  divide_exactly(@numerator.mul(denominator), @denominator)
}

// The library's `gcd` isn't proved, so this checks on every call that nothing is left over.
fn divide_exactly(dividend: Nat, divisor: Nat) -> Nat {
  claim divisor.value() > 0 and result.value() * divisor.value() == dividend.value()

  division = dividend.div_rem(divisor) else panic("the divisor isn't zero")
  if not division.remainder.is_zero() { panic("the divisor is a factor of the dividend") }
  division.quotient
}

// Whether `text` is a whole number, or two with a slash between them, that has exactly its value.
pub spec fn Fraction.is_written_as(self, text: [u8]) -> Bool {
  slash = text.find('/') else return @equals(value_of_digits(text, 10), 1)
  @equals(value_of_digits(text[..slash], 10), value_of_digits(text[slash + 1..], 10))
}

// Writes it in lowest terms, as in 3/4, or as a whole number.
pub fn Fraction.exact_text(self) -> Text {
  claim @is_written_as(result)

  lowest = @reduced()
  proof decimal_back(lowest.top())
  proof decimal_back(lowest.bottom())
  if lowest.denominator == Nat.from_u64(1) { return "{lowest.numerator}" }
  "{lowest.numerator}/{lowest.denominator}"
}
