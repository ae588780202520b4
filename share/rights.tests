import ./samples { day, french_ads }

test "a period includes both of its ends, and a leap day" {
  expect french_ads("2027-03-01", "2027-03-01").period.days() == 1
  expect french_ads("2028-02-01", "2028-03-01").period.days() == 30
}

test "scopes overlap if they share even one day, and not if they only touch" {
  march = french_ads("2027-03-01", "2027-03-31")
  expect march.overlaps(french_ads("2027-03-31", "2027-04-30"))
  expect not march.overlaps(french_ads("2027-04-01", "2027-04-30"))
  expect not march.overlaps(Scope { ..march, territories: [:germany] })
  expect not march.overlaps(Scope { ..march, uses: [:book_covers] })
}

test "a scope isn't within one that lacks a day, a territory or a use of it" {
  march = french_ads("2027-03-01", "2027-03-31")
  expect march.is_within(march)
  expect not march.is_within(french_ads("2027-03-02", "2027-03-31"))
  expect not march.is_within(french_ads("2027-03-01", "2027-03-30"))
  expect not Scope { ..march, territories: [:france, :japan] }.is_within(march)
  expect not Scope { ..march, uses: [:advertising, :editorial] }.is_within(march)
}

test "scopes are joined only where nothing lies between them" {
  march = french_ads("2027-03-01", "2027-03-31")
  expect march.joined(french_ads("2027-04-01", "2027-04-30"))
    == french_ads("2027-03-01", "2027-04-30")
  expect march.joined(french_ads("2027-04-02", "2027-04-30")) is none
  expect march.joined(Scope { ..march, territories: [:japan], uses: [:editorial] }) is none
}

// The claims take `day_of` at its word.
test "the day changes at midnight in UTC" {
  (moment, date) = each(
    ("2027-03-01T00:00:00Z", "2027-03-01"),
    ("2027-03-01T23:59:59.999Z", "2027-03-01"),
    ("2027-03-01T19:00:00-05:00", "2027-03-02"),
  )
  expect day_of(time.parse(moment) else panic("not a time")) == day(date)
}
