// A small copy of each picture, for the catalog. The page shrinks it before sending it, so the
// original and what's recorded in it, such as where it was taken, never leave the photographer.
import calls
import server/backend { After, Request, Staff, Tx, User }
import server/backend_uploads { SavedFile }
import server/http
import ./state { database, Picture, Preview, State }

data NewPreview { picture_id: Text, image: calls.Upload<2_000_000> }

NewPreview is backend_uploads.Change {
  fn save(self, staff: Staff, edit db: State, edit tx: Tx, file: SavedFile) {
    picture = db.picture(User.of_staff(staff), @picture_id)
    if not file.is_picture() { fail calls.invalid("Choose a JPEG, PNG or WebP picture.") }
    db.pictures.put(@picture_id, Picture {
      ..picture,
      preview: Preview { file, version: tx.new_id() },
    })
  }
}

export mutation set(
  _: Staff,
  picture_id: Text,
  image: calls.Upload<2_000_000>,
) -> After<NewPreview, ()> {
  After(NewPreview { picture_id, image })
}

pub fn send(caller: http.SignedIn<Text>, edit out: http.Stream, request: Request, id: Str) {
  folder = database.upload_folder()
  backend_uploads.send(request, caller, database.state(), folder, edit out, (db, user) => {
    db.picture(user, id).preview?.file else fail calls.not_found()
  })
}
