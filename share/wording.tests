import ./samples { day }

fn all_but(left_out: [Territory]) -> List<Territory> {
  Territory.all.filter(it => not left_out.has(it))
}

expect territories(Territory.all) == "Worldwide"
expect territories(all_but([:china])) == "Worldwide except China"
expect territories(all_but(Region.europe.territories())) == "Worldwide except Europe"
expect territories([:japan, :france]) == "France, Japan"

expect territories(all_but([:france, :africa]))
  == "Europe (except France), Americas, Asia-Pacific, Middle East"

expect territories([:uk_ireland, :france, :germany, :nordics])
  == "UK & Ireland, France, Germany, Nordics"

expect uses(Use.all) == "All uses"
expect uses(Use.all[1..]) == "All uses except Advertising"
expect uses([:editorial, :advertising]) == "Advertising, Editorial"

expect dates(Period { first: day("2027-12-31"), last: day("2028-01-01") })
  == "31 Dec 2027 – 1 Jan 2028"

expect dates(Period { first: day("2027-03-01"), last: day("2027-03-01") }) == "1 Mar 2027"

test "no two choices of territories read the same" {
  var seen = Set<Text>()
  for bits in 1..(1 << Territory.all.size) {
    expect seen.add(
      territories(Territory.all.filter(territory => (bits >> Int(territory)) & 1 == 1))
    )
  }
}
