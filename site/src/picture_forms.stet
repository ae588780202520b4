// The photographer's ways to add a picture, edit it and retire it.
import editing { Draft }
import uploads
import widgets/dialog
import ../../src/pictures { Details, ListedPicture }
import ./layout { Field }
import ./preview { PreviewChooser }

pub view NewPictureDialog(on.close) {
  var draft = Draft<Details>.blank()

  <dialog.Dialog aria-label="New picture" on.close={on.close()}>
    <form
      edits={edit @draft}
      key={1}
      on.submit={
        _ = await Server.pictures.add(form)
        form.reset()
        await on.close()
      }
    >
      <h2>"New picture"</h2>
      <DetailsFields details={edit @draft}/>
      <footer>
        <button type="button" on.click={on.close()}>"Cancel"</button>
        <button class="primary">"Add"</button>
      </footer>
    </form>
  </dialog.Dialog>
}

pub view PictureButtons(picture: ListedPicture) {
  var is_editing = false

  <div class="row">
    if not picture.is_retired {
      <a class="button primary" href="/pictures/{picture.id}/request">"Enter a request"</a>
    }
    <button on.click={@is_editing = true}>"Edit"</button>
    <PreviewChooser picture_id={picture.id} has_preview={picture.preview_version is not none}/>
    <button on.click={await Server.pictures.set_retired(picture.id, not picture.is_retired)}>
      if picture.is_retired { "Offer it again" } else { "Retire" }
    </button>
  </div>
  <uploads.UploadList group={picture.id}/>
  if @is_editing {
    <EditPictureDialog picture={picture} on.close={@is_editing = false}/>
  }
}

view EditPictureDialog(picture: ListedPicture, on.close) {
  var draft = Draft.of(picture.details)

  <dialog.Dialog aria-label="Edit this picture" on.close={on.close()}>
    <form
      edits={edit @draft}
      key={picture.id}
      on.submit={
        await Server.pictures.update(picture.id, form)
        await on.close()
      }
    >
      <h2>"Edit this picture"</h2>
      <DetailsFields details={edit @draft}/>
      <footer>
        <button type="button" on.click={on.close()}>"Cancel"</button>
        <button class="primary">"Save"</button>
      </footer>
    </form>
  </dialog.Dialog>
}

view DetailsFields(edit details: Draft<Details>) {
  <Field label="Title" value={edit @details.title} required autofocus autocomplete="off"/>
  <label>
    "Caption"
    <textarea
      value={edit @details.caption}
      aria-label="Caption"
      placeholder="Where and when it was taken"
    ></textarea>
    <small>"Every client can read this, so don't name one who holds a license."</small>
  </label>
}
