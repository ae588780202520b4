// The photographer's view of a waiting request's pieces, where she grants, offers or declines them.
import calls
import widgets/toasts
import ../../share/rights { Day }
import ../../share/wording
import ../../src/decisions { Carved, Proposal }
import ../../src/requests { ListedRequest }
import ./carving { PieceList }
import ./decline_form { DeclineForm }
import ./offer_form { OfferForm }
import ./ticks { ticks_for }

// `has_chosen` is in the address, for ticks.stet.
pub view Decision(request: ListedRequest, today: Day, edit has_chosen: Bool) {
  live decision = calls.deciding_on(Carved { id: request.id, pieces: request.pieces })
  live has_offer = request.stage is :offered
  live free = request.pieces
    .filter(piece => piece.status is :available and not @has_offer)
    .map(piece => piece.scope)

  live ticks = ticks_for(request.id, @free, @has_chosen, on.choose: @has_chosen = true)
  live chosen = @ticks.chosen
  live decline_label = if request.pieces.any(it => it.status is :granted) {
    "Decline the rest"
  } else {
    "Decline"
  }

  var is_declining = false
  var is_offering = false

  fn grant() {
    made = @chosen.size.with_noun("license", "licenses")
    await Server.decisions.grant(@decision.seen, @chosen)
    toasts.show("{made} granted to {request.client}.", kind: :success)
  }

  fn offer(proposal: Proposal) {
    _ = await Server.decisions.offer(@decision.seen, @chosen, proposal)
    @is_offering = false
    toasts.show("The offer has been sent to {request.client}.", kind: :success)
  }

  <PieceList pieces={request.pieces} whole={request.scope.period}>
    view row_end(piece) {
      if @free.has(piece.scope) and (@free.size > 1 or @ticks.has_used_a_box) {
        <input
          type="checkbox"
          aria-label="Grant {wording.what_and_where(piece.scope)}, {wording.dates(piece.scope.period)}"
          checked={@chosen.has(piece.scope)}
          on.change={@ticks.set(piece.scope, checked)}
        />
      }
    }
  </PieceList>
  <footer class="actions">
    <p class="muted">
      if @has_offer {
        "Nothing else can be granted or offered from this request while its offer is open."
      } else if @free.is_empty() {
        "Nothing here is free. It can wait in case a license or an offer in its way ends."
      } else {
        "Each piece that you grant becomes a license, with no fee. The rest goes on waiting."
      }
    </p>
    <button on.click={@is_declining = true}>{@decline_label}</button>
    if not @free.is_empty() {
      <button disabled={@chosen.is_empty()} on.click={@is_offering = true}>"Make an offer"</button>
      <button class="primary" disabled={@chosen.is_empty()} on.click={await grant()}>
        "Grant {@chosen.size.with_noun("piece", "pieces")}"
      </button>
    }
  </footer>
  if @is_offering {
    <OfferForm
      request={request}
      chosen={@chosen}
      today={today}
      on.send={await offer(value)}
      on.close={@is_offering = false}
    />
  }
  if @is_declining {
    <DeclineForm request={request} decision={@decision} on.close={@is_declining = false}/>
  }
}
