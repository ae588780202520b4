// What people do in a scene, and what they then see. A helper such as `granting` only builds a
// call, so that a test can send it as anyone, late or twice.
import calls { Edit, Seen }
import codec
import test_tabs { BrowserTab, css }
import time
import server/scenarios { TestClient, wait }
import ../../share/fees { Amount, Fee }
import ../../share/pieces { Status }
import ../../share/rights { Scope }
import ../../share/samples { date }
import ../decisions { Carved, Proposal }
import ../licenses { ListedLicense, SeenLicense }
import ../licensing { Note, Wanted }
import ../pictures { Details }
import ../previews
import ../request_page
import ../requests { ListedRequest }
import ../state { Title }
import ./accounts { photographer }

// A scene starts on 1 March 2027, just after 09:00 UTC.
pub fn wait_until(moment: Str) {
  wait((time.parse(moment) else panic("not a time")) - Clock.now())
}

// ## Pictures

pub fn add_picture(mara: TestClient, title: Title) -> Text {
  mara.send(Server.pictures.add(Details { title }))
}

pub fn renaming(id: Str, from: Title, to: Title) -> calls.ExportCall<Details> {
  Server.pictures.update(id, Edit.of(Details { title: from }, Details { title: to }))
}

pub fn setting_preview(picture_id: Str, bytes: [u8]) -> calls.ExportCall<()> {
  Server.previews.set(picture_id, calls.Upload {
    client_file_name: "a.png",
    client_content_type: "image/png",
    bytes,
  })
}

// A black PNG that's 2,000 pixels by 2.
pub fn wide_png() -> List<u8> {
  codec.from_base64(
    "iVBORw0KGgoAAAANSUhEUgAAB9AAAAACAQAAAAAoEnp+AAAADklEQVR42mNgGAUjDwAAAfYAAUsUO6wAAAAASUVORK5CYII="
  ) else panic("that's base64")
}

// ## Requests

pub fn ask(client: TestClient, picture_id: Str, wanted: Scope, is_exclusive: Bool = true) -> Text {
  client.send(Server.requests.make(Wanted { picture_id, is_exclusive, scope: wanted }, ""))
}

// The status of each piece that the request's form would show.
pub fn statuses_if_asked(
  client: TestClient,
  picture_id: Str,
  wanted: Scope,
  is_exclusive: Bool,
) -> List<Status> {
  found = client.send(Server.requests.preview(Wanted { picture_id, is_exclusive, scope: wanted }))
  found.pieces.map(piece => piece.status)
}

pub fn request(viewer: TestClient, id: Str) -> ListedRequest {
  viewer.send(Server.request_page.get(id)).request
}

// Each piece's number of days and its status.
pub fn runs(viewer: TestClient, id: Str) -> List<(Int, Status)> {
  request(viewer, id).pieces.map(piece => (piece.scope.period.days(), piece.status))
}

// Each piece that's drawn, as "status | rights | dates".
pub fn drawn_pieces(tab: BrowserTab) -> List<Text> {
  (what, when) = (tab.texts(css(".pieces .rights")), tab.texts(css(".pieces .dates")))
  var rows = List<Text>()
  for i, status in tab.texts(css(".pieces .verdict")) {
    rows.push("{status} | {what[i]} | {when[i]}")
  }

  rows
}

pub fn look_at(viewer: TestClient, id: Str) -> Carved {
  Carved { id, pieces: request(viewer, id).pieces }
}

// ## Licenses

// The call that grants every piece that was available when she looked.
pub fn granting(seen: Carved) -> calls.ExportCall<()> {
  free = seen.pieces.filter(piece => piece.status is :available)
  Server.decisions.grant(Seen.of(seen), free.map(piece => piece.scope))
}

pub fn grant_free(mara: TestClient, id: Str) { mara.send(granting(look_at(mara, id))) }

// Has the client ask for these rights and the photographer grant them, and returns the license.
pub fn licensed(
  client: TestClient,
  picture_id: Str,
  wanted: Scope,
  is_exclusive: Bool = true,
) -> ListedLicense {
  grant_free(photographer(), ask(client, picture_id, wanted, is_exclusive))
  newest_license(client)
}

pub fn newest_license(viewer: TestClient) -> ListedLicense {
  viewer.send(Server.licenses.list()).last() else panic("there are none")
}

pub fn ending(seen: ListedLicense, free_from: Str, note: Note = "") -> calls.ExportCall<()> {
  Server.licenses.end(
    Seen.of(SeenLicense { id: seen.id, in_force: seen.in_force }),
    date(free_from),
    note,
  )
}

// ## Offers

// Any days up to 31 March 2028, with a deadline of 8 March 2027.
pub fn usual_terms(amount: Amount = 1_250.50) -> Proposal {
  Proposal {
    first: none,
    last: date("2028-03-31"),
    fee: Fee { amount, currency: :eur },
    deadline: date("2027-03-08"),
    message: "",
  }
}

// The call that offers every piece that was available when she looked.
pub fn proposing(seen: Carved, terms: Proposal = usual_terms()) -> calls.ExportCall<Text> {
  free = seen.pieces.filter(piece => piece.status is :available)
  Server.decisions.offer(Seen.of(seen), free.map(piece => piece.scope), terms)
}

// The call that moves an offer's deadline.
pub fn extending(id: Str, deadline: Str) -> calls.ExportCall<()> {
  Server.decisions.extend(id, date(deadline))
}
