// The photographer's catalog.
import calls
import unicode
import server/backend { Staff, Tx, User }
import ./licensing { Note }
import ./state { Picture, State, Title }

pub data Details { title: Title, caption: Note = "" }

pub data ListedPicture { key id: Text, details: Details }

pub fn listed(id: Str, picture: Picture) -> ListedPicture {
  ListedPicture { id, details: Details { title: picture.title, caption: picture.caption } }
}

export query list(user: User, db: State) -> List<ListedPicture> {
  var found = db.catalog(user).map(((id, picture)) => listed(id, picture))
  found.sort_by(picture => unicode.name_key(picture.details.title))
  found
}

export mutation add(_: Staff, edit db: State, edit tx: Tx, details: Details) -> Text {
  id = tx.new_id()
  db.pictures.insert(id, Picture {
    title: free_title(db, id, details.title),
    caption: details.caption,
  })

  id
}

// Returns the title without the spaces around it, unless a picture other than `id` has it.
fn free_title(db: State, id: Str, typed: Str) -> Title {
  title = Title.of(unicode.trim(typed)) else fail calls.invalid("Enter a title.", field: "title")
  if db.pictures.find(it => it.title, unicode.name_key(title)) is some((other_id, _))
      and other_id != id {
    fail calls.invalid("Another picture already has that title.", field: "title")
  }

  title
}
