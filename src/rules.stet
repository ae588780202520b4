// The rules that every change has to follow, whichever mutation, job or sign-up made it. If one is
// broken, nothing is saved. NOTES.md has them in a user's words.
part of state

pub State is saved_state.Stored {
  keeps_members = true
  keeps_jobs = true
  staff_role = Role.photographer.rank()

  fn rules(before: State, after: State, edit tx: saved_state.Tx) {
    State { names, pictures, requests } = after
    by_photographer = tx.role >= Role.photographer.rank()

    only_own_name = names.all_changes(before.names, (member_id, _, _) => member_id == tx.user_id)
    tx.guard_rule("only the photographer names someone else", only_own_name or by_photographer)

    her_pictures = pictures.all_changes(before.pictures, (_, _, picture) => {
      by_photographer and picture is not none
    })

    kept_pictures =
      tx.keeps_rule("only the photographer changes a picture, and none is removed", her_pictures)
    proved require kept_pictures

    fair_requests = requests.all_changes(before.requests, (_, old_row, new_row) => {
      stored = new_row else return false
      request = stored.read(private_rows.read_as(stored.owner)) else return false
      if stored.owner != request.terms.client_id { return false }
      is_own = stored.owner == tx.user_id
      previous = old_row else return is_own and request.closing is none
      closing = request.closing else return false
      previous.read(private_rows.read_as(stored.owner)) == Request { ..request, closing: none }
        and if closing.is_declined { by_photographer } else { is_own }
    })

    tx.guard_rule("a request is made by its client, and can then only be closed", fair_requests)
  }
}
