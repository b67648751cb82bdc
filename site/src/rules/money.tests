const pounds = Currency.gbp

test "amounts are read as people write them" {
  expect pounds.read_amount("1,250,000") == 1_250_000
  expect pounds.read_amount(" £1.25M ") == 1_250_000
  expect pounds.read_amount("750 k") == 750_000
  expect pounds.read_amount("900.00") == 900
  expect pounds.read_amount("0") == 0
}

test "what's doubtful isn't read" {
  text = each("", "m", "-5", "1,5m", "1.250,000", "1.5", "$4m", "10001m", "lots", "1e99")
  expect pounds.read_amount(text) is none
}

test "an exact amount reads back" (currency: Currency, amount: Amount) {
  expect currency.read_amount(currency.exact(amount)) == amount
}

test "a brief amount has at most two decimals" {
  expect [0, 999, 1000, 750_500, 999_999, 4_050_000, 4_256_000].map(n => pounds.brief(n))
    == ["£0", "£999", "£1k", "£750.5k", "£1m", "£4.05m", "£4.26m"]
}

type Thousands = Int where 1 <= it <= 999

test "an amount that's written the continental way is refused, or else read as it's meant" (
  thousands: Thousands,
  units: Thousands,
) {
  (text, meant) = each(
    ("{thousands}.000", thousands * 1000),
    ("{thousands}.{units.zero_pad(3)}", thousands * 1000 + units),
    ("{thousands}.000,00", thousands * 1000),
    ("{thousands},00", Int(thousands)),
    ("0,{thousands.zero_pad(3)}m", thousands * 1000),
    (",{thousands.zero_pad(3)}m", thousands * 1000),
  )
  expect (Currency.eur.read_amount(text) else meant) == meant
}
