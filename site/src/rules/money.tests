const pounds = Currency.gbp

test "amounts are read as people write them" {
  expect pounds.read_amount("1,250,000") == 1_250_000
  expect pounds.read_amount(" £1.25M ") == 1_250_000
  expect pounds.read_amount("750 k") == 750_000
  expect pounds.read_amount("900.00") == 900
  expect pounds.read_amount("0") == 0
}

test "what's doubtful isn't read" {
  text = each("", "m", "-5", "1,5m", "1.250,000", "1.5", "$4m", "10001m", "lots", "1e99")
  expect pounds.read_amount(text) is none
}

test "an exact amount reads back" (currency: Currency, amount: Amount) {
  expect currency.read_amount(currency.exact(amount)) == amount
}

test "a brief amount has at most two decimals" {
  expect [0, 999, 1000, 750_500, 999_999, 4_050_000, 4_256_000].map(n => pounds.brief(n))
    == ["£0", "£999", "£1k", "£750.5k", "£1m", "£4.05m", "£4.26m"]
}
