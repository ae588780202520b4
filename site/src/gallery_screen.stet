// The catalog, where a client picks a picture and the photographer adds one.
import icons { Icon }
import text_search
import ../../src/account
import ../../src/pictures { ListedPicture }
import ./layout { Empty, Shell }
import ./picture_forms { NewPictureDialog }
import ./preview { Thumbnail }

view GalleryScreen(edit search: Text = "") at "/pictures" in Shell {
  live me = await Server.account.me()
  live catalog = await Server.pictures.list()

  <Gallery catalog={@catalog} may_add={@me.is_photographer} search={edit @search}/>
}

// `children` goes above the pictures.
pub view Gallery(catalog: [ListedPicture], may_add: Bool, edit search: Text, children: view()) {
  live found = catalog.filter(picture => {
    text_search.contains("{picture.details.title} {picture.details.caption}", @search)
  })

  var is_adding = false

  <title>"Pictures"</title>
  <header>
    <hgroup>
      <h1>"Pictures"</h1>
      <p>"{catalog.size.with_noun("picture", "pictures")} in the catalog"</p>
    </hgroup>
    <div class="search">
      <input type="search" aria-label="Search pictures" placeholder="Search" value={edit @search}/>
    </div>
    if may_add {
      <button class="primary" on.click={@is_adding = true}>
        <Icon name={icons.plus}/>
        "Add a picture"
      </button>
    }
  </header>
  children()
  if catalog.is_empty() {
    <Empty title="No pictures yet">"The photographer's pictures will be listed here."</Empty>
  } else if @found.is_empty() {
    <Empty title="No picture matches">"Try a word from its title or its caption."</Empty>
  }
  <ul class="gallery">
    for picture in @found { <PictureCard picture={picture}/> }
  </ul>
  if @is_adding { <NewPictureDialog on.close={@is_adding = false}/> }
}

view PictureCard(picture: ListedPicture) {
  <li>
    <Thumbnail id={picture.id} title={picture.details.title} version={picture.preview_version}/>
    <h2><a href="/pictures/{picture.id}">{picture.details.title}</a></h2>
    if picture.is_retired { <span class="badge">"Retired"</span> }
    <p class="muted">{picture.details.caption}</p>
  </li>
}
