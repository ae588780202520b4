// One picture. A client asks for a license here, and the photographer sees who holds what.
import ../../share/rights { Scope }
import ../../src/account
import ../../src/picture_page { PicturePage }
import ./calendar { Calendar }
import ./layout { Empty, Shell }
import ./picture_forms { PictureButtons }
import ./preview { Thumbnail }
import ./request_form { RequestForm }
import ./rows { RequestRows }

view PictureScreen(id: Text) at "/pictures/{id}" in Shell {
  live me = await Server.account.me()
  live page = await Server.picture_page.get(id)
  live picture = @page.picture

  <title>{@picture.details.title}</title>
  <div class="hero">
    <Thumbnail id={id} title={@picture.details.title} version={@picture.preview_version}/>
    <div class="stack">
      <h1>{@picture.details.title}</h1>
      if not @picture.details.caption.is_blank() {
        <p class="note muted">{@picture.details.caption}</p>
      }
      if @picture.is_retired {
        <p class="alert">
          "This picture is retired, so it takes no new requests. Its licenses still stand."
        </p>
      }
      if @me.is_photographer { <PictureButtons picture={@picture}/> }
    </div>
  </div>
  if @me.is_photographer {
    <Holdings page={@page} taken={[]} empty="No license is in force or upcoming."/>
  } else if @page.taken is some(taken) {
    if not @picture.is_retired {
      <RequestForm picture_id={id} today={@page.today} asker={:client}/>
    }
    <Holdings page={@page} taken={taken} empty="Nobody holds any of its rights exclusively."/>
  } else {
    <Empty title="The photographer has to approve you first">
      "Your account awaits her approval. After that, you can see which rights are free and ask for a license."
    </Empty>
  }
}

view Holdings(page: PicturePage, taken: [Scope], empty: Str) {
  <div class="with-aside">
    <section class="card stack">
      <h2>"Rights calendar"</h2>
      if page.licenses.is_empty() and page.offers.is_empty() and taken.is_empty() {
        <p class="muted">{empty}</p>
      } else {
        <Calendar licenses={page.licenses} offers={page.offers} taken={taken} today={page.today}/>
      }
    </section>
    <aside class="stack">
      <RequestRows class="waiting" title="Waiting requests" requests={page.waiting}/>
    </aside>
  </div>
}
