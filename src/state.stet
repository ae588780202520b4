// What the server saves. Rows are held in memory, and each change is synced to a log on disk before
// the reply is sent.
import unicode
import server/members
import server/saved_state
import server/store
import ./licensing { Note }
import ./roles { Role }

// A form shows the message that follows each `where`.
pub type UserName = Text
  where not it.is_blank() and it.char_count() <= 100, "Enter a name of up to 100 characters."

pub type Title = Text
  where not it.is_blank() and it.char_count() <= 120, "Enter a title of up to 120 characters."

pub data Picture { title: Title, caption: Note }

pub data PictureIndexes { title: store.Index<Text> }

pub PictureIndexes is store.Indexes<Text, Picture> {
  fn add_keys(edit self, _id: Text, picture: Picture) {
    @title.add_unique(unicode.name_key(picture.title))
  }
}

pub type State {
  pub names: store.Table<Text, UserName> = store.Table(),  // by user id
  pub pictures: store.Table<Text, Picture, store.InMemory, PictureIndexes> = store.Table(),
}

pub State is store.Tables

pub const database = saved_state.Database<State>.new()

// Users sign in with an email address that they've shown is theirs. Their session is in a cookie.
pub const store_options: saved_state.Options = saved_state.Options {
  members: members.Options {
    token_transport: :cookie,
    names: :confirmed_emails,
    // If the photographer shares her role, as with an agent, either can take it from the other.
    top_role: Role.photographer.rank(),
  },
}

pub State is saved_state.Stored {
  keeps_members = true
  keeps_jobs = true
  staff_role = Role.photographer.rank()

  // This runs after every change, whichever mutation, job or sign-up made it. If a rule is broken,
  // nothing is saved.
  fn rules(before: State, after: State, edit tx: saved_state.Tx) {
    State { names, pictures } = after
    is_photographer = tx.role >= Role.photographer.rank()

    only_own_name = names.all_changes(before.names, (member_id, _, _) => member_id == tx.user_id)
    tx.guard_rule("only the photographer names someone else", only_own_name or is_photographer)

    her_pictures = pictures.all_changes(before.pictures, (_, _, picture) => {
      is_photographer and picture is not none
    })

    kept_pictures =
      tx.keeps_rule("only the photographer changes a picture, and none is removed", her_pictures)
    proved require kept_pictures
  }
}
