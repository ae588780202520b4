// One picture. A client asks for a license here, and the photographer sees who holds what.
import ../../share/rights { Scope }
import ../../src/account
import ../../src/picture_page { PicturePage }
import ./calendar { Calendar }
import ./layout { Shell }
import ./request_form { RequestForm }
import ./rows { RequestRows }

view PictureScreen(id: Text) at "/pictures/{id}" in Shell {
  live me = await Server.account.me()
  live page = await Server.picture_page.get(id)
  live picture = @page.picture

  <title>{@picture.details.title}</title>
  <div class="hero">
    <div class="stack">
      <h1>{@picture.details.title}</h1>
      if not @picture.details.caption.is_blank() {
        <p class="note muted">{@picture.details.caption}</p>
      }
    </div>
  </div>
  if @me.is_photographer {
    <Holdings page={@page} taken={[]}/>
  } else {
    <RequestForm picture_id={id} today={@page.today}/>
    <Holdings page={@page} taken={@page.taken}/>
  }
}

view Holdings(page: PicturePage, taken: [Scope]) {
  <div class="with-aside">
    <section class="card stack">
      <h2>"Rights calendar"</h2>
      if page.licenses.is_empty() and taken.is_empty() {
        <p class="muted">"Nobody holds this picture exclusively."</p>
      } else {
        <Calendar licenses={page.licenses} taken={taken} today={page.today}/>
      }
    </section>
    <aside class="stack">
      <RequestRows class="waiting" title="Waiting requests" requests={page.waiting}/>
    </aside>
  </div>
}
