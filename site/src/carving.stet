// Draws a request's pieces, as a list and as a map.
import ../../share/pieces { Piece, Status }
import ../../share/rights { Period, Scope, Territory, Use }
import ../../share/stages { Stage }
import ../../share/wording

pub table label(status: Status) -> Str {
  :available => "Available"
  :clash     => "Clashes"
  :granted   => "Granted"
  :ended     => "Ended early"
  :passed    => "Passed"
  :declined  => "Declined"
  :withdrawn => "Withdrawn"
}

table tone(stage: Stage) -> Literal {
  :free                       => "success"
  :partly_free                => "warning"
  :blocked                    => "danger"
  :granted or :partly_granted => "held"
  else                        => "over"
}

pub view StageBadge(stage: Stage) {
  <span class="badge stage {tone(stage)}">{stage.label}</span>
}

// Counts the pieces that have each status, as in "2 available · 1 clashing".
pub fn tally(pieces: [Piece]) -> Text {
  var counts = List<Text>()
  for status in Status.all {
    count = pieces.count(piece => piece.status == status)
    if count > 0 {
      counts.push("{count} {if status is :clash { "clashing" } else { status.name }}")
    }
  }

  counts.join(" · ")
}

// `row_end` draws whatever goes at the end of a piece's row.
pub view PieceList(pieces: [Piece], whole: Period, row_end: view(Piece)) {
  <ul class="pieces">
    for piece in pieces.sorted_by(it => (Int(it.status), it.scope.period.first)) key piece.scope {
      <li class="is-{piece.status.name}">
        <strong class="verdict">{label(piece.status)}</strong>
        <div class="words">
          <p class="rights">{wording.what_and_where(piece.scope)}</p>
          <p class="dates muted">
            "{wording.dates(piece.scope.period)} · {wording.length(piece.scope.period)}"
          </p>
        </div>
        <div class="track" aria-hidden="true"><Bar period={piece.scope.period} whole={whole}/></div>
        <div class="row-end">row_end(piece)</div>
      </li>
    }
  </ul>
}

// Marks the part of a track that `period` takes up, where the whole track is `whole`.
pub view Bar(period: Period, whole: Period, ...span) {
  <span
    class="bar"
    style.left="{percent(period.first - whole.first, whole)}%"
    style.width="{percent(period.days(), whole)}%"
    ...
  ></span>
}

pub fn percent(days: Int, whole: Period) -> F64 {
  (F64(days) * 10_000.0 / F64(whole.days())).round() / 100.0
}

// Has a row for each territory and a column for each use. Time runs across each cell.
pub view RightsMap(pieces: [Piece], whole: Scope) {
  <figure class="map">
    <div
      class="cells"
      style.grid-template-columns="max-content repeat({whole.uses.size}, minmax(4.5rem, 1fr))"
    >
      <span></span>
      for use in whole.uses key use { <span class="use">{use.label}</span> }
      for territory in whole.territories key territory {
        <span class="territory">{territory.label}</span>
        for use in whole.uses key use {
          <MapCell pieces={pieces} territory={territory} use={use} whole={whole.period}/>
        }
      }
    </div>
    <figcaption class="row muted">
      for status in Status.all.filter(it => pieces.any(piece => piece.status == it)) key status {
        <span class="key is-{status.name}">{label(status)}</span>
      }
      <span class="end">"Each bar: {wording.dates(whole.period)}"</span>
    </figcaption>
  </figure>
}

view MapCell(pieces: [Piece], territory: Territory, use: Use, whole: Period) {
  live runs = pieces
    .filter(piece => piece.scope.territories.has(territory) and piece.scope.uses.has(use))
    .sorted_by(piece => piece.scope.period.first)

  <div
    class="track"
    role="img"
    aria-label="{use.label}, {territory.label}. {@runs.map(describe).join(". ")}"
  >
    for run in @runs key run.scope.period {
      <Bar
        class="is-{run.status.name}"
        period={run.scope.period}
        whole={whole}
        data-tip={describe(run)}
      />
    }
  </div>
}

fn describe(run: Piece) -> Text { "{label(run.status)}: {wording.dates(run.scope.period)}" }
