// The photographer's view of a waiting request's pieces, where she grants, offers or declines them.
import calls
import json
import widgets/dialog
import widgets/toasts
import ../../share/rights { Day, Scope }
import ../../share/wording
import ../../src/decisions { Carved, Proposal }
import ../../src/requests { ListedRequest }
import ./carving { PieceList }
import ./offer_form { OfferForm }

// `has_chosen` is in the address, and says that she has used a box.
pub view Decision(request: ListedRequest, today: Day, edit has_chosen: Bool) {
  live decision = calls.deciding_on(Carved { id: request.id, pieces: request.pieces })
  live has_offer = request.stage is :offered
  live free = request.pieces
    .filter(piece => piece.status is :available and not @has_offer)
    .map(piece => piece.scope)

  // Every piece is chosen until she uses a box. After that, a piece is chosen only if she has left
  // all of it ticked, since the pieces can change while she looks.
  var ticked = recall_ticked(request.id, @has_chosen)
  live chosen = @free.filter(scope => @ticked?.any(kept => scope.is_within(kept)) else true)
  live decline = if request.pieces.any(it => it.status is :granted) {
    "Decline the rest"
  } else {
    "Decline"
  }

  var is_declining = false
  var is_offering = false

  fn choose(scope: Scope, is_chosen: Bool) {
    others = @chosen.filter(other => other != scope)
    scopes = if is_chosen { others + [scope] } else { others }
    keep_ticked(request.id, scopes)
    @ticked = scopes
    @has_chosen = true
  }

  fn grant() {
    made = @chosen.size.with_noun("license", "licenses")
    await Server.decisions.grant(@decision.seen, @chosen)
    toasts.show("{made} granted to {request.client}.", kind: :success)
  }

  fn offer(proposal: Proposal) {
    _ = await Server.decisions.offer(@decision.seen, @chosen, proposal)
    @is_offering = false
    toasts.show("The offer has been sent to {request.client}.", kind: :success)
  }

  <PieceList pieces={request.pieces} whole={request.scope.period}>
    view row_end(piece) {
      if @free.has(piece.scope) and (@free.size > 1 or @ticked is not none) {
        <input
          type="checkbox"
          aria-label="Grant {wording.what_and_where(piece.scope)}, {wording.dates(piece.scope.period)}"
          checked={@chosen.has(piece.scope)}
          on.change={choose(piece.scope, checked)}
        />
      }
    }
  </PieceList>
  <footer class="actions">
    <p class="muted">
      if @has_offer {
        "Nothing else can be granted or offered from this request while its offer is open."
      } else if @free.is_empty() {
        "Nothing here is free. It can wait in case a license or an offer in its way ends."
      } else {
        "Each piece that you grant becomes a license, with no fee. The rest goes on waiting."
      }
    </p>
    <button on.click={@is_declining = true}>{@decline}</button>
    if not @free.is_empty() {
      <button disabled={@chosen.is_empty()} on.click={@is_offering = true}>"Make an offer"</button>
      <button class="primary" disabled={@chosen.is_empty()} on.click={await grant()}>
        "Grant {@chosen.size.with_noun("piece", "pieces")}"
      </button>
    }
  </footer>
  if @is_offering {
    <OfferForm
      request={request}
      chosen={@chosen}
      today={today}
      on.send={await offer(value)}
      on.close={@is_offering = false}
    />
  }
  if @is_declining {
    <dialog.Dialog aria-label="Decline this request" on.close={@is_declining = false}>
      <form on.submit={await Server.decisions.decline(@decision.seen, form)}>
        <h2>"Decline {request.client}'s request?"</h2>
        <p>"Anything that you've granted stays granted. The rest stops waiting."</p>
        if @has_offer { <p>"Your open offer ends too."</p> }
        <label>
          "Message"
          <textarea name="note" aria-label="Message" autofocus></textarea>
          <small>"{request.client} will read this, so don't name another client."</small>
        </label>
        <footer>
          <button type="button" on.click={@is_declining = false}>"Cancel"</button>
          <button class="danger">"Decline it"</button>
        </footer>
      </form>
    </dialog.Dialog>
  }
}

// The tab keeps one choice for each request, so that going Back to an earlier visit can't undo what
// she unticked on a later one.
fn keep_ticked(request_id: Str, scopes: List<Scope>) {
  // If there's no room for this choice, the last one mustn't stand in for it.
  _ = Storage.set(:session, storage_key(request_id), none)
  _ = Storage.set(:session, storage_key(request_id), json.encode(scopes))
}

// Returns none if she has used no box. If her choice has been lost, as by signing out, it's empty.
fn recall_ticked(request_id: Str, has_chosen: Bool) -> List<Scope>? {
  kept = Storage.get(:session, storage_key(request_id))
  if kept is none and not has_chosen { return none }
  json.try_decode<List<Scope>>(kept else "") else []
}

fn storage_key(request_id: Str) -> Text { "ticked/{request_id}" }
