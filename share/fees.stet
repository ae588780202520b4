// What an offer costs. The app takes no payment, and never converts between currencies.

pub type Money = Decimal(2)
pub type Amount = Money where 0 <= it <= 9_999_999.99, "A fee is from 0.00 to 9,999,999.99."

pub table Currency | code: Str {
  eur              | "EUR"
  gbp              | "GBP"
  usd              | "USD"
}

pub data Fee { amount: Amount, currency: Currency }

// Such as "EUR 1,250.50", which reads the same in every territory.
pub fn Fee.in_words(self) -> Text { "{@currency.code} {@amount.text().with_commas()}" }

// A comma is taken only where `in_words` would put one. Much of Europe writes 12.50 as "12,50",
// which mustn't be read as 1,250.
pub fn read_amount(typed: Str) -> Amount? {
  text = typed.trim()
  plain = text.replace(",", "")
  if text != plain and (text != plain.with_commas() or text.starts_with("0")) { return none }

  // Nor is "1.250" read as 1.25.
  if plain.cut('.').1 is some(cents) and cents.size > 2 { return none }
  Amount.of(try Money.read(plain))
}
