test "a fixed commission is added as it is" {
  expect Commission.fixed(12.50).added_to(1_000) == some(1_012.50)
}

test "a percentage is rounded to the nearest coin, and a half goes up" {
  expect Commission.percent(2.5).fee(1_000) == 25
  expect Commission.percent(2.5).fee(1_000.19) == 25     // 25.00475
  expect Commission.percent(2.5).fee(1_000.20) == 25.01  // 25.005
  expect Commission.percent(33.33).fee(0.10) == 0.03
}

test "a percentage is never less than one coin" {
  expect Commission.percent(0.01).fee(0.01) == 0.01
}

test "no commission takes a price past the limit" {
  expect Commission.fixed(0.01).added_to(999_999_999.98) == some(999_999_999.99)
  expect Commission.fixed(0.01).added_to(999_999_999.99) is none
  expect Commission.percent(100).added_to(999_999_999.99) is none
}
