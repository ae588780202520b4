// Every license that the user may see, to search, sort and filter.
import fields
import time { Date }
import extra/data_table { DataTable }
import ../../share/stages { Standing }
import ../../share/wording
import ../../src/account
import ../../src/licenses { ListedLicense }
import ./facts { shown_scope }
import ./layout { Shell }
import ./rows { StandingBadge }
import ./terms_columns { RightsCell, terms_columns }

data Row {
  id: Text,
  picture: Text,
  client: Text,
  kind: Text,
  uses: Text,
  territories: Text,
  first: Date,
  last: Date,
  standing: Standing,
}

Row is fields.Fields

fn Row.new(license: ListedLicense) -> Row {
  scope = shown_scope(license)
  Row {
    id: license.id,
    picture: license.picture,
    client: license.client,
    kind: wording.exclusivity(license.is_exclusive),
    uses: wording.uses(scope.uses),
    territories: wording.territories(scope.territories),
    first: Date.from_day_number(scope.period.first),
    last: Date.from_day_number(scope.period.last),
    standing: license.standing,
  }
}

fn columns(shows_clients: Bool) -> List<data_table.Column> {
  standings = Standing.all.map(it => data_table.FilterOption { value: it.name, label: it.label })
  terms_columns(shows_clients) + [
    data_table.column("first", "First day"),
    data_table.column("last", "Last day"),
    data_table.column("standing", "Status", options: standings, cell_class: "card-top"),
  ]
}

view LicensesScreen() at "/licenses" in Shell {
  live me = await Server.account.me()
  live all = await Server.licenses.list()
  live rows = @all.map(license => Row(license))
  live table = data_table.table(
    @rows,
    row => row.id,
    columns(@me.is_photographer),
    default_sort: "standing,last",
  )

  <title>"Licenses"</title>
  <h1>"Licenses"</h1>
  <DataTable table={@table} label="Licenses" empty="No licenses have been granted yet.">
    view cell(row, field) {
      match field {
        "picture" => <a class="row-link" href="/licenses/{row.id}">{row.picture}</a>
        "uses" => <RightsCell uses={row.uses} territories={row.territories}/>
        "first" => "{wording.date(row.first.day_number())}"
        "last" => "{wording.date(row.last.day_number())}"
        "standing" => <StandingBadge standing={row.standing}/>
        else => "{@table.cell_text(row, field)}"
      }
    }
  </DataTable>
}
