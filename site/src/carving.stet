// Draws a request's pieces, as a list and as a map.
import ../../share/pieces { Piece, Status }
import ../../share/rights { Period, Scope, Territory, Use }
import ../../share/stages { Stage }
import ../../share/wording

pub table label(status: Status) -> Str {
  :available => "Available"
  :offered   => "Offered"
  :clash     => "Clashes"
  :granted   => "Granted"
  :ended     => "Ended early"
  :passed    => "Passed"
  :declined  => "Declined"
  :withdrawn => "Withdrawn"
}

table tone(stage: Stage) -> Literal {
  :free                                        => "success"
  :partly_free                                 => "warning"
  :offered                                     => "offered"
  :blocked                                     => "danger"
  :granted or :partly_granted or :rest_blocked => "held"
  else                                         => "over"
}

pub view StageBadge(stage: Stage) {
  <span class="badge stage {tone(stage)}">{stage.label}</span>
}

// Counts the pieces that have each status, as in "2 available · 1 clashing".
pub fn tally(pieces: [Piece]) -> Text {
  var counts = List<Text>()
  for status in Status.all {
    count = pieces.count(piece => piece.status == status)
    if count > 0 {
      counts.push("{count} {if status is :clash { "clashing" } else { status.name }}")
    }
  }

  counts.join(" · ")
}

// `row_end` draws whatever goes at the end of a piece's row.
pub view PieceList(pieces: [Piece], whole: Period, row_end: view(Piece)) {
  <ul class="pieces">
    for piece in pieces.sorted_by(
      it => (it.status is not :granted, Int(it.status), it.scope.period.first)
    )
        key piece.scope {
      <li class="is-{piece.status.name}">
        <strong class="verdict">{label(piece.status)}</strong>
        <div class="words">
          <p class="rights">{wording.what_and_where(piece.scope)}</p>
          <p class="dates muted">
            "{wording.dates(piece.scope.period)} · {wording.length(piece.scope.period)}"
          </p>
        </div>
        <div class="track" aria-hidden="true"><Bar period={piece.scope.period} whole={whole}/></div>
        <div class="row-end">row_end(piece)</div>
      </li>
    }
  </ul>
}

// Marks the part of a track that `period` takes up, where the whole track is `whole`.
pub view Bar(period: Period, whole: Period, ...span) {
  <span
    class="bar"
    style.left="{percent(period.first - whole.first, whole)}%"
    style.width="{percent(period.days(), whole)}%"
    ...
  ></span>
}

pub fn percent(days: Int, whole: Period) -> F64 {
  (F64(days) * 10_000.0 / F64(whole.days())).round() / 100.0
}

// Has territories down its side and uses along its top, and time runs across each cell. Those that
// are carved alike share a row or a column.
pub view RightsMap(pieces: [Piece], whole: Scope) {
  live rows = alike(whole.territories, pieces.map(piece => piece.scope.territories))
  live columns = alike(whole.uses, pieces.map(piece => piece.scope.uses))

  <figure class="map">
    <div
      class="cells"
      style.grid-template-columns="fit-content(30%) repeat({@columns.size}, minmax(4.5rem, 1fr))"
    >
      <span></span>
      for uses in @columns key uses { <span class="use">{wording.uses(uses)}</span> }
      for territories in @rows key territories {
        <span class="territory">{wording.territories(territories)}</span>
        for uses in @columns key uses {
          <MapCell pieces={pieces} territories={territories} uses={uses} whole={whole.period}/>
        }
      }
    </div>
    <figcaption class="row muted">
      for status in Status.all.filter(it => pieces.any(piece => piece.status == it)) key status {
        <span class="key is-{status.name}">{label(status)}</span>
      }
      <span class="end">"Each bar: {wording.dates(whole.period)}"</span>
    </figcaption>
  </figure>
}

// Groups the items that are in just the same `lists`.
fn alike<T: Equal + Owned + Copy>(items: [T], lists: [List<T>]) -> List<List<T>> {
  var groups = Map<List<Bool>, List<T>>()
  for item in items {
    groups.get_or_insert(lists.map(list => list.has(item)), []).push(item)
  }

  groups.values()
}

view MapCell(pieces: [Piece], territories: [Territory], uses: [Use], whole: Period) {
  live runs = pieces
    .filter(piece => territories.all(territory => piece.scope.territories.has(territory)))
    .filter(piece => uses.all(use => piece.scope.uses.has(use)))
    .sorted_by(piece => piece.scope.period.first)

  <div
    class="track"
    role="img"
    aria-label="{wording.uses(uses)}, {wording.territories(territories)}. {@runs.map(describe).join(". ")}"
  >
    for run in @runs key run.scope.period {
      <Bar
        class="is-{run.status.name}"
        period={run.scope.period}
        whole={whole}
        data-tip={describe(run)}
      />
    }
  </div>
}

fn describe(run: Piece) -> Text { "{label(run.status)}: {wording.dates(run.scope.period)}" }
