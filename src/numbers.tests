test "a percentage is rounded in the direction that's asked for" {
  expect percent(ratio(1, 3), rounds_up: false) == "33.3333%"
  expect percent(ratio(1, 3), rounds_up: true) == "33.3334%"
  expect percent(ratio(1, 2000), rounds_up: each(false, true)) == "0.0500%"
}

test "nearly impossible and nearly certain aren't shown as 0% and 100%" {
  rounds_up = each(false, true)
  expect percent(whole(0), rounds_up) == "0%"
  expect percent(ratio(1, 1_000_001), rounds_up) == "<0.0001%"
  expect percent(ratio(1, 1_000_000), rounds_up) == "0.0001%"
  expect percent(ratio(999_999, 1_000_000), rounds_up) == "99.9999%"
  expect percent(ratio(1_000_000, 1_000_001), rounds_up) == ">99.9999%"
  expect percent(ratio(7, 7), rounds_up) == "100%"
}

test "a decimal has just the places that it needs" {
  expect decimal(whole(0)) == "0"
  expect decimal(whole(500)) == "500"
  expect decimal(ratio(2997, 100)) == "29.97"
  expect decimal(ratio(1, 1024)) == "0.0009765625"
  expect decimal(ratio(2, 6)) == "1/3"
}

type Denominator = u16 where it > 0

test "a decimal reads back as the same number" (numerator: u32, denominator: Denominator) {
  number = ratio(numerator, denominator)
  expect fraction.parse(decimal(number))?.reduced() == number.reduced()
}
