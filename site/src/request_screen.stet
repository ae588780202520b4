// One request, carved into its pieces.
import widgets/dialog
import ../../share/wording
import ../../src/account
import ../../src/request_page
import ../../src/requests { ListedRequest }
import ./carving { PieceList, RightsMap, StageBadge }
import ./decision { Decision }
import ./facts { DayOf, Facts }
import ./layout { Shell }
import ./offer_list { OfferList }
import ./preview { Thumbnail }
import ./rows { LicenseRows, OfferRows, RequestRows }

view RequestScreen(id: Text, edit has_chosen: Bool = false) at "/requests/{id}" in Shell {
  live me = await Server.account.me()
  live page = await Server.request_page.get(id)
  live request = @page.request
  live origin = if @request.is_entered_for_client {
    "entered by the photographer for"
  } else {
    "requested by"
  }

  <title>"Request for {@request.picture}"</title>
  <header>
    <hgroup>
      <h1><a href="/pictures/{@request.picture_id}">{@request.picture}</a></h1>
      <p>
        "{wording.exclusivity(@request.is_exclusive)} rights, {@origin} {@request.client} on "
        <DayOf moment={@request.made_at}/>
      </p>
    </hgroup>
    <StageBadge stage={@request.stage}/>
  </header>
  <div class="with-aside">
    <div class="stack">
      <OfferList
        offers={@page.offers}
        today={@page.today}
        may_retract={@me.is_photographer}
        may_extend={@me.is_photographer and @request.stage.is_waiting}
      />
      <section class="card stack">
        <h2>"The request, piece by piece"</h2>
        if @request.stage.is_waiting and @me.is_photographer {
          <Decision key={id} request={@request} today={@page.today} has_chosen={edit @has_chosen}/>
        } else {
          <PieceList pieces={@request.pieces} whole={@request.scope.period}/>
          if @request.stage.is_waiting { <Waiting request={@request}/> }
        }
      </section>
      if @request.pieces.size > 1 {
        <section class="card stack">
          <h2>"By territory and use"</h2>
          <RightsMap pieces={@request.pieces} whole={@request.scope}/>
        </section>
      }
    </div>
    <aside class="stack">
      <Thumbnail
        id={@request.picture_id}
        title={@request.picture}
        version={@request.preview_version}
      />
      <Asked request={@request}/>
      <LicenseRows class="in-the-way" title="In the way" licenses={@page.in_the_way}/>
      <OfferRows
        class="offers-in-the-way"
        title="Offers in the way"
        offers={@page.offers_in_the_way}
      />
      <RequestRows class="rivals" title="Also asking for these rights" requests={@page.rivals}/>
      <LicenseRows
        class="already-held"
        title="Already held, in part or whole"
        licenses={@page.already_held}
      />
      <LicenseRows class="granted" title="Licenses granted" licenses={@page.granted}/>
    </aside>
  </div>
}

view Asked(request: ListedRequest) {
  <Facts is_exclusive={request.is_exclusive} scope={request.scope}>
    <dt>"Contact"</dt>
    <dd>{request.contact}</dd>
    if not request.note.is_blank() {
      <dt>"Project"</dt>
      <dd class="note">{request.note}</dd>
    }
    if request.closing is some(closing) {
      <dt>
        if closing.is_declined { "Declined" } else { "Withdrawn" }
      </dt>
      <dd>
        <DayOf moment={closing.at}/>
        if not closing.note.is_blank() { <p class="note">"“{closing.note}”"</p> }
      </dd>
    }
  </Facts>
}

view Waiting(request: ListedRequest) {
  action withdraw() {
    skip if running

    detail =
      "Anything that has been granted stays yours. The rest stops waiting, and any open offer ends."
    if await dialog.confirm("Withdraw this request?", detail, "Withdraw it", is_destructive: true) {
      await Server.requests.withdraw(request.id)
    }
  }

  <footer class="actions">
    <p class="muted">
      if request.stage is :offered {
        "What's offered is held for you until you answer, or its deadline ends."
      } else if not request.stage.is_ready() {
        "What clashes is held by someone else. If that ends early, the photographer can still grant it to you."
      } else {
        "Waiting for the photographer. Available pieces aren't yours until she grants them."
      }
    </p>
    <button on.click={withdraw()}>"Withdraw"</button>
  </footer>
}
