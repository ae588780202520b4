// The rules that every change has to follow, whichever mutation, job or sign-up made it. If one is
// broken, nothing is saved. Each file in rules/ has those for its tables, and NOTES.md has them in
// a user's words.
part of state

pub State is saved_state.Stored {
  keeps_members = true
  keeps_jobs = true
  keeps_files = true
  staff_role = Role.photographer.rank()

  fn rules(before: State, after: State, edit tx: saved_state.Tx) {
    // A new table won't compile until it's listed here, which is a reminder to give it rules.
    State {
      names: _,
      applicants: _,
      last_join_notice: _,
      disabled: _,
      pictures: _,
      requests: _,
      licenses: _,
      offers: _,
    } = after

    check_accounts(before, after, edit tx)
    check_pictures(before, after, edit tx)
    check_requests(before, after, edit tx)
    check_licenses(before, after, edit tx)
    check_offers(before, after, edit tx)

    // No mutation even tries to save an overlap. The guard in `invariants` is a second defense.
    if not tx.skips_proof {
      proved require if before.has_no_overlap() { after.has_no_overlap() }

      // Nor does any leave an open offer that its client couldn't accept.
      proved require if before.can_honor_offers(day_of(tx.now)) {
        after.can_honor_offers(day_of(tx.now))
      }
    }
  }

  // A new release also tests these on all the rows that it starts with.
  fn invariants(before: State, after: State, edit checks: saved_state.Checks) {
    check_overlaps(before, after, edit checks)
  }
}

fn is_by_photographer(tx: saved_state.Tx) -> Bool { tx.role >= Role.photographer.rank() }

// Opens anyone's request, so it's only for the rules. The claim in main.stet fails if any other
// code calls it.
fn unsealed(stored: Private<Request>) -> read Request? {
  from stored

  stored.read(private_rows.read_as(stored.owner))
}
