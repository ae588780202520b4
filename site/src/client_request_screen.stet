// Where the photographer enters a request for a client, such as one that came by phone, or a
// license that she agreed before she had this desk.
import text_search
import widgets/combobox
import ../../src/people { Person }
import ../../src/picture_page
import ./layout { Shell }
import ./request_form { RequestForm }

view ClientRequestScreen(id: Text) at "/pictures/{id}/request" in Shell {
  live everyone = await Server.people.list()
  live page = await Server.picture_page.get(id)
  var typed = ""
  live clients = @everyone.filter(person => person.role is :client)
  live matches = @clients.filter(person => text_search.contains(label(person), @typed))
  live chosen = @clients.first_where(person => label(person) == @typed)?.id

  <title>"Enter a request"</title>
  <header>
    <hgroup>
      <h1><a href="/pictures/{id}">{@page.picture.details.title}</a></h1>
      <p>
        "Enter a request that came by phone, or a license that you've already agreed. You can grant it on the next screen."
      </p>
    </hgroup>
  </header>
  <RequestForm picture_id={id} today={@page.today} asker={:photographer(@chosen)}>
    <div class="stack client">
      <label for="client">"Client"</label>
      <combobox.Combobox
        id="client"
        text={@typed}
        options={@matches}
        on.input={@typed = value}
        on.pick={@typed = label(value)}
      >
        view row(person) { <span class="choice">{label(person)}</span> }
      </combobox.Combobox>
      <small class="muted">
        "If they aren't listed, " <a href="/people">"invite them"</a> " first."
      </small>
    </div>
  </RequestForm>
}

fn label(person: Person) -> Text { "{person.name} ({person.email})" }
