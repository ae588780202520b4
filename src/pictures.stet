// The photographer's catalog.
import calls { Edit }
import unicode
import server/backend { Staff, Tx, User }
import ./licensing { Note }
import ./state { Picture, State, Title }
import ./titles { title_key }

pub data Details { title: Title, caption: Note = "" }

fn Details.new(picture: Picture) -> Details {
  Details { title: picture.title, caption: picture.caption }
}

pub data ListedPicture { key id: Text, details: Details, is_retired: Bool, preview_version: Text? }

pub fn listed(id: Str, picture: Picture) -> ListedPicture {
  ListedPicture {
    id,
    details: Details(picture),
    is_retired: picture.is_retired,
    preview_version: picture.preview?.version,
  }
}

export query list(user: User, db: State) -> List<ListedPicture> {
  var found = db.catalog(user).map(((id, picture)) => listed(id, picture))
  found.sort_by(picture => title_key(picture.details.title))
  found
}

export mutation add(_: Staff, edit db: State, edit tx: Tx, details: Details) -> Text {
  id = tx.new_id()
  db.pictures.insert(id, Picture {
    title: free_title(db, id, details.title),
    caption: details.caption,
  })

  id
}

export mutation update(staff: Staff, edit db: State, id: Text, change: Edit<Details>) -> Details {
  saved = db.picture(User.of_staff(staff), id)
  Details { title, caption } = change.over(Details(saved))
  edited = Picture { ..saved, title: free_title(db, id, title), caption }
  db.pictures.put(id, edited)
  Details(edited)
}

export mutation set_retired(staff: Staff, edit db: State, id: Text, is_retired: Bool) {
  db.pictures.put(id, Picture { ..db.picture(User.of_staff(staff), id), is_retired })
}

// Returns the title without the spaces around it, unless a picture other than `id` has it. A
// picture can always keep the very title that it has.
fn free_title(db: State, id: Str, typed: Str) -> Title {
  title = Title.of(unicode.trim(typed)) else fail calls.invalid("Enter a title.", field: "title")
  if db.pictures.get(id)?.title == title { return title }
  if db.pictures.all_with_key(it => it.title, title_key(title)).keys().any(other => other != id) {
    fail calls.invalid("Another picture already has that title.", field: "title")
  }

  title
}
