expect Fee { amount: 1_250.5, currency: :eur }.in_words() == "EUR 1,250.50"
expect Fee { amount: 0, currency: :gbp }.in_words() == "GBP 0.00"
expect Fee { amount: 9_999_999.99, currency: :usd }.in_words() == "USD 9,999,999.99"

test "a fee is read to the cent, with or without commas between its thousands" {
  expect read_amount(each("1250.50", "1,250.50", " 1250.5 "))?.units == 125_050
  expect read_amount("0")?.units == 0
  expect read_amount("9,999,999.99")?.units == 999_999_999
}

test "a fee that's out of range, finer than a cent or open to doubt is refused" {
  expect read_amount(each("", "free", "-1", "-0.01", "10,000,000", "10000000", "12.345")) is none
  expect read_amount(each("12,50", "1.250", "1.250,50", "0,125", "1,2,3", "1 250")) is none
}

test "every fee reads back as it's written" (fee: Fee) {
  expect read_amount(fee.in_words().cut(' ').1 else "") == fee.amount
}
