// The columns that the tables of requests and of licenses both begin with. A row needs the fields
// `picture`, `client`, `kind`, `uses` and `territories`.
import extra/data_table

pub fn terms_columns(shows_clients: Bool) -> List<data_table.Column> {
  [
    data_table.column("picture", "Picture", filter: true, cell_class: "wrap"),
    data_table.column("client", "Client", filter: true, cell_class: "wrap"),
    data_table.column("kind", "Kind", filter: true),
    data_table.column("uses", "Rights", cell_class: "wrap", also_shows: ["territories"]),
  ].filter(column => shows_clients or column.field != "client")
}

pub view RightsCell(uses: Str, territories: Str) {
  <div class="two-lines">{uses} <small>{territories}</small></div>
}
