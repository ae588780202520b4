import ./samples { book_covers, day }

test "each piece is cut to the days that are given, and drops out if nothing is left" {
  germany = book_covers([:germany], "2027-04-01", "2030-03-31")
  france = book_covers([:france], "2027-06-01", "2030-03-31")
  expect cut([germany, france], none, none) == [germany, france]
  expect cut([germany, france], day("2027-01-01"), day("2031-01-01")) == [germany, france]
  expect cut([germany, france], day("2027-05-01"), none)
    == [book_covers([:germany], "2027-05-01", "2030-03-31"), france]
  expect cut([germany, france], none, day("2027-05-31"))
    == [book_covers([:germany], "2027-04-01", "2027-05-31")]
  expect cut([france], none, day("2027-06-01"))
    == [book_covers([:france], "2027-06-01", "2027-06-01")]
  expect cut([germany, france], day("2028-04-01"), day("2028-03-31")).is_empty()
}

fn objection_to(lasts: [Str], deadline: Str) -> Text {
  scopes = lasts.map(last => book_covers([:france], "2027-03-01", last))
  objection(scopes, day(deadline), day("2027-03-01")) else ""
}

test "a deadline is from today to 60 days ahead, and no later than the last day of any piece" {
  expect objection_to(["2030-03-31"], each("2027-03-01", "2027-04-30")) == ""
  expect objection_to(["2030-03-31"], "2027-02-28").contains("has passed")
  expect objection_to(["2030-03-31"], "2027-05-01").contains("at most 60 days")
  expect objection_to(["2027-03-05", "2027-04-02", "2027-03-09"], "2027-04-02") == ""
  expect objection_to(["2027-03-05", "2027-04-02"], "2027-04-03").contains("than 2 Apr 2027")
  expect objection_to([], "2027-03-08").contains("nothing to offer")
}
