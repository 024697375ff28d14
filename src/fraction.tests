fn read_back(text: Str) -> Text? { parse(text).map(value => value.exact_text()) }

test "whole numbers, decimals and fractions are read exactly" {
  expect read_back("12") == "12"
  expect read_back("0") == "0"
  expect read_back("29.97") == "2997/100"
  expect read_back("0.50") == "1/2"
  expect read_back("2/6") == "1/3"
  expect read_back("0.0000000000000000000001") == "1/10000000000000000000000"
}

test "anything else isn't a number" {
  text = each("", ".", "1.", ".5", "1.2.3", "-1", "+1", "1e3", "1,000", "1/0", "1/", "/2", "1.5/2")
  expect parse(text) is none
}

type Denominator = u8 where it > 0

test "arithmetic agrees with small integers" (a: u8, b: Denominator, c: u8, d: Denominator) {
  (left, right) = (ratio(a, b), ratio(c, d))
  expect left.compare(right) == (Int(a) * d - Int(c) * b).sign()
  expect left.add(right).compare(ratio(u64(a) * d + u64(c) * b, u64(b) * d)) == 0
  expect left.mul(right).compare(ratio(u64(a) * c, u64(b) * d)) == 0
  expect left.gcd(right).compare(ratio(u64((Int(a) * d).gcd(Int(c) * b)), u64(b) * d)) == 0
  expect left.rounded_up() == Nat.from_u64(u64(Int(a).ceil_div(b)))
  if c > 0 {
    expect left.div(right).compare(ratio(u64(a) * d, u64(b) * c)) == 0
  }
}

test "fractions are put over their least common denominator" {
  fractions = [ratio(1, 4), ratio(10, 12), whole(0)]
  common = common_denominator(fractions)
  expect "{common}" == "12"
  expect fractions.map(value => "{value.numerator_over(common)}") == ["3", "10", "0"]
}
