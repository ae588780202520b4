// How the pictures may change.
part of state

fn check_pictures(before: State, after: State, edit tx: saved_state.Tx) {
  her_pictures = after.pictures.all_changes(before.pictures, (_, _, picture) => {
    is_by_photographer(tx) and picture is not none
  })

  kept_pictures =
    tx.keeps_rule("only the photographer changes a picture, and none is removed", her_pictures)
  proved require kept_pictures

  titles_differ = after.pictures.all_changes(before.pictures, (id, old_row, new_row) => {
    picture = new_row else return true
    namesakes = after.pictures.all_with_key(it => it.title, title_key(picture.title)).keys()
    old_row?.title == picture.title or namesakes.all(other_id => other_id == id)
  })

  kept_titles_differ =
    tx.keeps_rule("a picture is never given a title that another has", titles_differ)
  proved require kept_titles_differ
}
