// A request's offers, where its client answers the open one, and the photographer retracts or
// extends one.
import time { Date }
import widgets/dialog
import widgets/toasts
import ../../share/offering
import ../../share/rights { Day }
import ../../share/stages { OfferStanding }
import ../../share/wording
import ../../src/offers { ListedOffer }
import ./facts { DayOf }
import ./layout { Field }
import ../../src/decisions

pub view OfferList(offers: [ListedOffer], today: Day, may_retract: Bool, may_extend: Bool) {
  if not offers.is_empty() {
    <section class="card stack offers">
      <h2>"Offers"</h2>
      for offer in offers.reversed() {
        <OfferEntry offer={offer} today={today} may_retract={may_retract} may_extend={may_extend}/>
      }
    </section>
  }
}

// One that has ended is folded to a line, unless the user can extend it.
view OfferEntry(offer: ListedOffer, today: Day, may_retract: Bool, may_extend: Bool) {
  live is_open = offer.standing is :open
  live is_extendable = may_extend
    and offer.standing is :open | :lapsed
    and not offering.is_too_late_to_extend(offer.deadline, today)
  live lost_days = wording.lost_days(offer.scopes, today)
  var is_extending = false

  action accept() {
    skip if running

    detail = "Each piece becomes your license at once. {@lost_days}"
    fee = offer.fee.in_words().replace(" ", "\u{a0}")  // so that the title doesn't break inside it
    if await dialog.confirm("Accept this offer for {fee}?", detail, "Accept it") {
      await Server.offers.accept(offer.id)
      toasts.show("You've accepted the offer.", kind: :success)
    }
  }

  action turn_down() {
    skip if running

    detail = "Its rights are no longer held for you. Your request goes on waiting."
    if await dialog.confirm("Turn down this offer?", detail, "Turn it down", is_destructive: true) {
      await Server.offers.turn_down(offer.id)
    }
  }

  action retract() {
    skip if running

    detail = "Its rights are freed at once, and {offer.client} is told."
    if await dialog.confirm("Retract this offer?", detail, "Retract it", is_destructive: true) {
      await Server.decisions.retract(offer.id)
    }
  }

  <details class="offer" open={@is_open or @is_extendable}>
    <summary>
      <strong class="fee">{offer.fee.in_words()}</strong>
      <OfferBadge standing={offer.standing}/>
      <small class="when muted">
        if offer.ended_at is some(moment) {
          "on " <DayOf moment={moment}/>
        } else {
          "{if @is_open { "until" } else { "at" }} {wording.deadline(offer.deadline)}"
        }
      </small>
    </summary>
    <p class="muted">
      "Offered on " <DayOf moment={offer.made_at}/>
      if offer.original_deadline is some(original) {
        ", and extended to {wording.date(offer.deadline)}. Its original deadline was {wording.date(original)}."
      } else {
        ", with a deadline of {wording.date(offer.deadline)}."
      }
      " The fee covers all of these {if offer.is_exclusive { "exclusive" } else { "shared" }} rights."
    </p>
    <ul class="list">
      for scope in offer.scopes key scope {
        <li>
          <div>
            {wording.what_and_where(scope)}
            <small>"{wording.dates(scope.period)} · {wording.length(scope.period)}"</small>
          </div>
        </li>
      }
    </ul>
    if not offer.message.is_blank() { <p class="note">"“{offer.message}”"</p> }
    if @is_open or @is_extendable {
      <footer class="actions">
        <p class="lost-days">{@lost_days}</p>
        if @is_extendable { <button on.click={@is_extending = true}>"Extend"</button> }
        if @is_open and may_retract { <button on.click={retract()}>"Retract"</button> }
        if @is_open and offer.is_own {
          <button on.click={turn_down()}>"Turn down"</button>
          <button class="primary" on.click={accept()}>"Accept"</button>
        }
      </footer>
    }
  </details>
  if @is_extending {
    <ExtensionForm offer={offer} on.close={@is_extending = false}/>
  }
}

view ExtensionForm(offer: ListedOffer, on.close) {
  fn extend(deadline: Date) {
    await Server.decisions.extend(offer.id, deadline)
    toasts.show("The offer to {offer.client} has been extended.", kind: :success)
    await on.close()
  }

  <dialog.Dialog aria-label="Extend this offer" on.close={on.close()}>
    <form on.submit={await extend(form)}>
      <h2>"Extend the offer to {offer.client}?"</h2>
      <p>
        "Its deadline {if offer.standing is :lapsed { "was" } else { "is" }} {wording.deadline(offer.deadline)}. Its rights will be held until the new one, for the same fee."
      </p>
      <Field label="New deadline" name="deadline" type="date" required autofocus/>
      <footer>
        <button type="button" on.click={on.close()}>"Cancel"</button>
        <button class="primary">"Extend it"</button>
      </footer>
    </form>
  </dialog.Dialog>
}

view OfferBadge(standing: OfferStanding) {
  <span
    class="badge offer-standing"
    class.offered={standing is :open}
    class.held={standing is :accepted}
  >
    {standing.label}
  </span>
}
