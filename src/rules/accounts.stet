// How the names, the applicants and the copy of who is disabled may change.
part of state

fn check_accounts(before: State, after: State, edit tx: saved_state.Tx) {
  by_photographer = is_by_photographer(tx)

  only_own_name =
    after.names.all_changes(before.names, (member_id, _, _) => member_id == tx.user_id)
  kept_names =
    tx.keeps_rule("only the photographer names someone else", only_own_name or by_photographer)
  proved require kept_names

  // Every account is named in the change that adds it, so a first name means a new account.
  joiners_wait = after.names.all_changes(before.names, (member_id, old_name, _) => {
    old_name is not none or by_photographer or after.applicants.has(member_id)
  })

  kept_joiners_wait = tx.keeps_rule("whoever joins by themselves awaits approval", joiners_wait)
  proved require kept_joiners_wait

  her_approvals = after.applicants.all_changes(before.applicants, (member_id, old_row, _) => {
    if old_row is none { not before.names.has(member_id) } else { by_photographer }
  })

  kept_her_approvals =
    tx.keeps_rule("only the photographer approves someone, and it isn't taken back", her_approvals)
  proved require kept_her_approvals

  is_true_copy = after.disabled.all_changes(before.disabled, (member_id, _, row) => {
    (row is not none) == (tx.members.get(member_id)?.disabled == true)
  })

  kept_true_copy =
    tx.keeps_rule("the copy of who is disabled changes only to match the accounts", is_true_copy)
  proved require kept_true_copy
}
