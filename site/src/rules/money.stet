// Insured values and limits, in whole units of one currency.

pub type Amount = Int where 0 <= it <= 10_000_000_000

pub table Currency | sign: Str | label: Str {
  gbp              | "£"       | "Pounds (£)"
  usd              | "$"       | "US dollars ($)"
  eur              | "€"       | "Euros (€)"
}

pub fn Currency.exact(self, amount: Int) -> Text { "{@sign}{amount.with_commas()}" }

// A rounded form for charts, such as £4.25m or £750k.
pub fn Currency.brief(self, amount: Int) -> Text {
  if amount < 1000 { return @exact(amount) }
  (unit, suffix) = if amount < 999_995 { (1000, "k") } else { (1_000_000, "m") }
  hundredths = (amount + unit / 200) / (unit / 100)
  "{@sign}{(hundredths / 100).with_commas()}{decimals(hundredths % 100)}{suffix}"
}

fn decimals(hundredths: Int) -> Text {
  if hundredths == 0 { return "" }
  if hundredths % 10 == 0 { ".{hundredths / 10}" } else { ".{hundredths.zero_pad(2)}" }
}

type Typed = Decimal(6)

// Reads an amount as an underwriter writes it: 1,250,000 or £1.25m or 750k. A fraction of a pound
// isn't rounded away, and another currency's sign isn't ignored. Both are refused.
pub fn Currency.read_amount(self, text: Str) -> Amount? {
  lower = text.trim().lower_ascii()
  (digits, unit) = split_unit(lower.strip_prefix(@sign) else lower)

  // On the continent, 250.000 is a quarter of a million.
  if unit == 1 and digits.cut('.').1?.size == 3 { return none }
  millionths = (try Typed.read(try without_commas(digits.trim()))).units
  per_whole = 1_000_000 / unit
  if millionths % per_whole != 0 { return none }
  Amount.of(millionths / per_whole)
}

fn split_unit(text: Str) -> (Str, Int) {
  if text.strip_suffix("m") is some(digits) { return (digits, 1_000_000) }
  if text.strip_suffix("k") is some(digits) { return (digits, 1000) }
  (text, 1)
}

// A comma has to mark thousands, so that 1,5m isn't taken for 15m, or 0,500m for 500m.
fn without_commas(number: Str) -> Text? {
  (whole, fraction) = number.cut('.')
  groups = whole.split(',').list()
  if groups[1..].any(group => group.size != 3) or (fraction else "").has(',') { return none }
  if whole.starts_with(",") or whole.starts_with("0,") { return none }
  number.replace(",", "")
}
