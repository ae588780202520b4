// Carves a scope into pieces that each have one status.
part proofs/pieces

import ./rights { Day, Period, Right, Scope, Territory, Use }

pub type Status =
  | available
  | offered  // An open offer from this request holds it.
  | clash    // Another client's license or open offer is in the way.
  | granted
  | ended   // It was granted, and then the license was ended early.
  | passed  // The days went by before it was granted.
  | declined
  | withdrawn

pub data Piece { scope: Scope, status: Status }

// What decides each right's status: the first layer that covers it, or else `otherwise`.
pub type Layers { layers: List<Piece>, otherwise: Status }

pub fn Layers.new(status: Status) -> Layers {
  claim every right: Right { result.status_of(right) == status }

  Layers { layers: [], otherwise: status }
}

// Gives every right in `scopes` this status, whatever it had before.
pub fn Layers.lay(edit self, status: Status, scopes: [Scope]) {
  claim every right: Right {
    @status_of(right)
      == if scopes.any(scope => scope.covers(right)) { status } else { (old self).status_of(right) }
  }

  @layers = scopes.map(scope => Piece { scope, status }) + @layers
}

pub fn Layers.status_of(self, right: Right) -> Status {
  @layers.first_where(layer => layer.scope.covers(right))?.status else @otherwise
}

pub spec fn times_covered(pieces: [Piece], right: Right) -> Int {
  pieces.count(piece => piece.scope.covers(right))
}

pub spec fn once_if(is_covered: Bool) -> Int {
  if is_covered { 1 } else { 0 }
}

// Whether each right in `whole` is in just one of the pieces, and they hold nothing else.
pub spec fn make_up(pieces: [Piece], whole: Scope) -> Bool {
  every right: Right { times_covered(pieces, right) == once_if(whole.covers(right)) }
}

pub proof fn share_no_right(pieces: [Piece], whole: Scope) {
  require make_up(pieces, whole)
  claim every j in 0..pieces.size {
    every i in 0..j {
      every right: Right {
        not (pieces[i].scope.covers(right) and pieces[j].scope.covers(right))
      }
    }
  }
}

// Whether every right in the piece has the piece's status.
pub spec fn Layers.is_true(self, piece: Piece) -> Bool {
  every right: Right {
    if piece.scope.covers(right) { piece.status == @status_of(right) }
  }
}

pub spec fn Layers.agrees_with(self, pieces: [Piece]) -> Bool {
  every piece in pieces { @is_true(piece) }
}

// Whether the two give every right in `wanted` the same status, however their layers differ.
pub spec fn Layers.is_like(self, other: Layers, wanted: Scope) -> Bool {
  every right: Right {
    if wanted.covers(right) { @status_of(right) == other.status_of(right) }
  }
}

// This finds the runs of days for each territory and use, and then joins those that match. So the
// pieces depend only on each right's status, and don't show how many licenses are behind a clash.
// `carved_alike` proves that.
pub fn Layers.carve(self, wanted: Scope) -> List<Piece> {
  // The pieces make up exactly what's wanted, with no right missing, added or counted twice.
  claim every right: Right {
    times_covered(result, right) == once_if(wanted.covers(right))
  }

  claim @agrees_with(result)

  var pieces = List<Piece>()
  for done, use in Use.all {
    invariant every right: Right {
      times_covered(pieces, right) == once_if(wanted.covers(right) and Int(right.use) < done)
    }

    if wanted.uses.has(use) { add_all(edit pieces, @carve_use(wanted, use)) }
  }

  pieces
}

fn Layers.carve_use(self, wanted: Scope, use: Use) -> List<Piece> {
  claim every right: Right {
    times_covered(result, right) == once_if(
      right.use == use and wanted.territories.has(right.territory) and wanted.period.has(right.day)
    )
  }

  claim @agrees_with(result)

  var pieces = List<Piece>()
  for done, territory in Territory.all {
    invariant every right: Right {
      times_covered(pieces, right) == once_if(
        right.use == use
          and wanted.territories.has(right.territory)
          and wanted.period.has(right.day)
          and Int(right.territory) < done
      )
    }

    if wanted.territories.has(territory) {
      add_all(edit pieces, @carve_days(territory, use, wanted.period))
    }
  }

  pieces
}

fn Layers.carve_days(self, territory: Territory, use: Use, period: Period) -> List<Piece> {
  claim every right: Right {
    times_covered(result, right)
      == once_if(right.territory == territory and right.use == use and period.has(right.day))
  }

  claim @agrees_with(result)
  claim @are_runs(result, territory, use, period)
    and result.last()?.scope.period.last == period.last

  var pieces = List<Piece>(), first: Day = period.first
  var status = @status_of(Right { territory, use, day: first })
  loop {
    invariant @are_runs(pieces, territory, use, period)
      and first == next_day(pieces, pieces.size, period)
    invariant period.has(first)
    invariant every right: Right {
      times_covered(pieces, right) == once_if(
        right.territory == territory and right.use == use and period.first <= right.day < first
      )
    }

    (last, next_status) = @end_of_run(Right { territory, use, day: first }, status, period.last)
    scope = Scope { territories: [territory], uses: [use], period: Period { first, last } }
    pieces.push(Piece { scope, status })
    status = next_status else return pieces
    first = last + 1
  }
}

// Whether the pieces are whole runs, one after another from the period's first day.
spec fn Layers.are_runs(
  self,
  pieces: [Piece],
  territory: Territory,
  use: Use,
  period: Period,
) -> Bool {
  every i, piece in pieces {
    days = piece.scope.period
    start = Right { territory, use, day: days.first }
    days.first == next_day(pieces, i, period)
      and @is_run(start, days.last, period.last)
      and piece == Piece {
        scope: Scope { territories: [territory], uses: [use], period: days },
        status: @status_of(start),
      }
  }
}

// The day after the first `count` pieces.
spec fn next_day(pieces: [Piece], count: Int, period: Period) -> Int {
  if 0 < count <= pieces.size { pieces[count - 1].scope.period.last + 1 } else { period.first }
}

// Returns the last day before `start`'s status changes, and what it changes to. If `limit` comes
// sooner, it returns that and none.
fn Layers.end_of_run(self, start: Right, status: Status, limit: Day) -> (Day, Status?) {
  require start.day <= limit
  proved require status == @status_of(start)
  claim @is_run(start, result.0, limit)
  claim result.1
    == if result.0 < limit { some(@status_of(Right { ..start, day: result.0 + 1 })) } else { none }

  var last = @end_of_layers(start, limit)
  while last < limit {
    next = Right { ..start, day: last + 1 }
    next_status = @status_of(next)
    if next_status != status { return (last, next_status) }
    last = @end_of_layers(next, limit)
  }

  (last, none)
}

// Whether the status stays the same from `start` to `last`, and then changes or reaches `limit`.
spec fn Layers.is_run(self, start: Right, last: Day, limit: Day) -> Bool {
  start.day <= last <= limit
    and (last == limit or @status_of(Right { ..start, day: last + 1 }) != @status_of(start))
    and every day: Day {
      if start.day <= day <= last { @status_of(Right { ..start, day }) == @status_of(start) }
    }
}

// Returns the last day before any layer begins or ends, or `limit` if that comes sooner.
fn Layers.end_of_layers(self, start: Right, limit: Day) -> Day {
  require start.day <= limit
  claim start.day <= result <= limit
  claim every day: Day {
    if start.day <= day <= result { @status_of(Right { ..start, day }) == @status_of(start) }
  }

  var last = limit
  for done, layer in @layers {
    invariant every earlier in @layers[..done] { is_steady(earlier.scope, start, last) }

    Scope { territories, uses, period } = layer.scope
    if not territories.has(start.territory) or not uses.has(start.use) { continue }
    if period.first > start.day { last = min(last, period.first - 1) }
    if period.last >= start.day { last = min(last, period.last) }
  }

  last
}

// Whether the scope covers either all or none of the days from `start` to `last`.
spec fn is_steady(scope: Scope, start: Right, last: Day) -> Bool {
  every day: Day {
    if start.day <= day <= last { scope.covers(Right { ..start, day }) == scope.covers(start) }
  }
}

fn add_all(edit pieces: List<Piece>, more: [Piece]) {
  claim every layers: Layers {
    if layers.agrees_with(old pieces) and layers.agrees_with(more) { layers.agrees_with(pieces) }
  }

  claim every right: Right {
    times_covered(pieces, right) == times_covered(old pieces, right) + times_covered(more, right)
  }

  for piece in more { add(edit pieces, piece) }
}

// Joins the piece to one that has the same status, if they make a single scope.
fn add(edit pieces: List<Piece>, piece: Piece) {
  claim every layers: Layers {
    if layers.agrees_with(old pieces) and layers.is_true(piece) { layers.agrees_with(pieces) }
  }

  claim every right: Right {
    times_covered(pieces, right)
      == times_covered(old pieces, right) + once_if(piece.scope.covers(right))
  }

  for i in 0..pieces.size {
    if pieces[i].status == piece.status and pieces[i].scope.joined(piece.scope) is some(both) {
      pieces[i].scope = both
      return
    }
  }

  pieces.push(piece)
}
