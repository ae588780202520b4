// Every request that the user may see, to search, sort and filter.
import fields
import time { Date }
import extra/data_table { DataTable }
import ../../share/stages { Stage }
import ../../share/wording
import ../../src/account
import ../../src/requests { ListedRequest }
import ./carving { StageBadge }
import ./facts { DayOf }
import ./layout { Shell }
import ./terms_columns { RightsCell, terms_columns }

data Row {
  id: Text,
  picture: Text,
  client: Text,
  kind: Text,
  uses: Text,
  territories: Text,
  first: Date,
  dates: Text,
  made_at: Moment,
  stage: Stage,
  tally: Text,
}

Row is fields.Fields

fn Row.new(request: ListedRequest) -> Row {
  Row {
    id: request.id,
    picture: request.picture,
    client: request.client,
    kind: wording.exclusivity(request.is_exclusive),
    uses: wording.uses(request.scope.uses),
    territories: wording.territories(request.scope.territories),
    first: Date.from_day_number(request.scope.period.first),
    dates: wording.dates(request.scope.period),
    made_at: request.made_at,
    stage: request.stage,
    tally: carving.tally(request.pieces),
  }
}

fn columns(shows_clients: Bool) -> List<data_table.Column> {
  options = Stage.all.map(it => data_table.FilterOption { value: it.name, label: it.label })
  terms_columns(shows_clients) + [
    data_table.column("first", "Dates"),
    data_table.column("made_at", "Asked"),
    data_table.column("stage", "Status", options: options),
  ]
}

view RequestsScreen() at "/requests" in Shell {
  live me = await Server.account.me()
  live all = await Server.requests.list()
  live rows = @all.map(request => Row(request))
  live table =
    data_table.table(@rows, row => row.id, columns(@me.is_photographer), default_sort: "-made_at")

  <title>"Requests"</title>
  <h1>"Requests"</h1>
  <DataTable
    table={@table}
    label="Requests"
    empty="No requests yet. Each one starts from a picture."
  >
    view cell(row, field) {
      match field {
        "picture" => <a class="row-link" href="/requests/{row.id}">{row.picture}</a>
        "uses" => <RightsCell uses={row.uses} territories={row.territories}/>
        "first" => "{row.dates}"
        "made_at" => <DayOf moment={row.made_at}/>
        "stage" => <div class="two-lines">
          <StageBadge stage={row.stage}/><small class="tally">{row.tally}</small>
        </div>
        else => "{@table.cell_text(row, field)}"
      }
    }
  </DataTable>
}
