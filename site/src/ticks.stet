// Which of a request's free pieces the photographer has left ticked. Back, Forward and reloading
// must never tick one that she unticked, so her choice is kept in three places:
// - The tab's storage has the choice itself, which outlasts the screen. It has one for each request
//   and not for each visit, so going Back can't undo what she unticked on a later visit.
// - `ticked` is the screen's copy, which it draws from. It's right even if the storage is full.
// - `has_chosen`, in the address, says only that there was a choice. If the storage has lost that,
//   as it does when she signs out, nothing is ticked. Otherwise it would look like a first visit.
import json
import ../../share/rights { Scope }

// `free` has the scopes of the pieces that can be ticked. `on.choose` has to set `has_chosen`.
pub helper ticks_for(request_id: Text, free: [Scope], has_chosen: Bool, on.choose) {
  var ticked = recall(request_id, has_chosen)  // It's none until she uses a box.
  pub live has_used_a_box = @ticked is not none

  // Every piece is chosen until she uses a box. After that, a piece is chosen only if she has left
  // all of it ticked, since the pieces can change while she looks.
  pub live chosen = free.filter(scope => @ticked?.any(kept => scope.is_within(kept)) else true)

  pub fn set(scope: Scope, is_ticked: Bool) {
    others = @chosen.filter(other => other != scope)
    scopes = if is_ticked { others + [scope] } else { others }
    keep(request_id, scopes)
    @ticked = scopes
    on.choose()
  }
}

fn keep(request_id: Str, scopes: List<Scope>) {
  // If there's no room for this choice, the last one mustn't stand in for it.
  _ = Storage.set(:session, storage_key(request_id), none)
  _ = Storage.set(:session, storage_key(request_id), json.encode(scopes))
}

// Returns none if she has used no box. If her choice has been lost, it's empty.
fn recall(request_id: Str, has_chosen: Bool) -> List<Scope>? {
  kept = Storage.get(:session, storage_key(request_id))
  if kept is none and not has_chosen { return none }
  json.try_decode<List<Scope>>(kept else "") else []
}

fn storage_key(request_id: Str) -> Text { "ticked/{request_id}" }
