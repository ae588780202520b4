// The only code that writes licenses.
part of state

fn State.licenses_of(self, picture_id: Str) -> List<License> {
  @licenses.all_with_key(it => it.picture, picture_id).values()
}

fn State.carve(self, request_id: Str, request: Request, today: Day) -> List<Piece> {
  granted = @licenses.all_with_key(it => it.request, request_id).values()
  progress = Progress { granted, closing: request.closing }
  licensing.carve(request.terms, progress, @licenses_of(request.terms.picture_id), today)
}

// Makes a license of each available piece whose scope is in `chosen`. The request is carved here,
// in the change that saves them, so it doesn't matter how old the caller's idea of it is.
pub fn State.grant(
  edit self,
  edit tx: saved_state.Tx,
  request_id: Str,
  request: Request,
  chosen: [Scope],
) {
  for piece in @carve(request_id, request, day_of(tx.now)) {
    if piece.status is not :available or not chosen.has(piece.scope) { continue }
    terms = Terms { ..request.terms, scope: piece.scope }
    @licenses.insert(tx.new_id(), License { terms, request_id, granted_at: tx.now })
  }
}

pub fn State.end_license(edit self, id: Str, ending: Ending) {
  _ = @licenses.update(id, license => { license.ending = ending })
}
