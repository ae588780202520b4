import ./samples { scope }

fn carve(wanted: Scope, taken: [Scope]) -> List<Piece> {
  var layers = Layers(:available)
  layers.lay(:clash, taken)
  layers.carve(wanted)
}

const europe = rights.Region.europe.territories()

test "a request that nothing touches stays in one piece" {
  wanted = scope(europe, [:book_covers, :editorial], "2027-03-01", "2027-12-31")
  ads = scope(europe, [:advertising], "2027-01-01", "2027-04-30")
  expect carve(wanted, [ads]) == [Piece { scope: wanted, status: :available }]
}

test "a clash is cut out by territory, by use and to the day" {
  wanted = scope([:france, :japan], [:advertising, :book_covers], "2027-03-01", "2027-12-31")
  ads = scope(europe, [:advertising], "2027-01-01", "2027-04-30")
  expect carve(wanted, [ads]) == [
    Piece { scope: scope([:france], [:advertising], "2027-03-01", "2027-04-30"), status: :clash },
    Piece {
      scope: scope([:france], [:advertising], "2027-05-01", "2027-12-31"),
      status: :available,
    },
    Piece {
      scope: scope([:japan], [:advertising], "2027-03-01", "2027-12-31"),
      status: :available,
    },
    Piece { scope: Scope { ..wanted, uses: [:book_covers] }, status: :available },
  ]
}

test "a single day can clash, even the last that the calendar has" {
  wanted = scope([:france], [:editorial], "2027-03-01", "9999-12-31")
  taken = ["2027-03-02", "9999-12-31"].map(only => scope([:france], [:editorial], only, only))
  expect carve(wanted, taken).map(piece => (piece.scope.period.days(), piece.status))
    == [(1, :available), (1, :clash), (wanted.period.days() - 3, :available), (1, :clash)]
}

// Few choices, so that generated scopes often meet.
type Few = Int where 0 <= it <= 2
type Early = Int where 0 <= it <= 9
pub data SmallScope { territories: (Few, Few), uses: (Few, Few), days: (Early, Early) }

pub fn SmallScope.scope(self) -> Scope {
  Scope {
    territories: [Territory.all[@territories.0], Territory.all[@territories.1]],
    uses: [Use.all[@uses.0], Use.all[@uses.1]],
    period: Period { first: min(@days.0, @days.1), last: max(@days.0, @days.1) },
  }
}

test "the pieces don't show whether one license or two are behind a clash" (
  wanted: SmallScope,
  held: List<SmallScope>,
  cut: Early,
) {
  whole = held.map(small => small.scope())
  var halves = whole.filter_map(it => it.before(cut))
  for it in reverse whole {
    if it.period.last < cut { continue }
    halves.push(Scope { ..it, period: Period { ..it.period, first: max(cut, it.period.first) } })
  }

  expect carve(wanted.scope(), halves) == carve(wanted.scope(), whole)
}
