// One picture, where a client asks for a license.
import ../../src/account
import ../../src/pictures
import ./layout { Shell }
import ./request_form { RequestForm }

view PictureScreen(id: Text) at "/pictures/{id}" in Shell {
  live me = await Server.account.me()
  live page = await Server.pictures.one(id)
  live details = @page.picture.details

  <title>{@details.title}</title>
  <header>
    <hgroup><h1>{@details.title}</h1><p class="note">{@details.caption}</p></hgroup>
  </header>
  if not @me.is_photographer { <RequestForm picture_id={id} today={@page.today}/> }
}
