// One request, carved into its pieces.
import widgets/dialog
import ../../src/account
import ../../src/requests { ListedRequest }
import ./carving { PieceList, RightsMap, StageBadge }
import ./facts { DayOf, Facts }
import ./layout { Shell }

view RequestScreen(id: Text) at "/requests/{id}" in Shell {
  live me = await Server.account.me()
  live page = await Server.requests.one(id)
  live request = @page.request

  <title>"Request for {@request.picture}"</title>
  <header>
    <hgroup>
      <h1>{@request.picture}</h1>
      <p>"Requested by {@request.client} on " <DayOf moment={@request.made_at}/></p>
    </hgroup>
    <StageBadge stage={@request.stage}/>
  </header>
  <div class="with-aside">
    <div class="stack">
      <section class="card stack">
        <h2>"The request, piece by piece"</h2>
        <PieceList pieces={@request.pieces} whole={@request.scope.period}/>
        if @request.stage.is_waiting and not @me.is_photographer { <Waiting request={@request}/> }
      </section>
      if @request.pieces.size > 1 {
        <section class="card stack">
          <h2>"By territory and use"</h2>
          <RightsMap pieces={@request.pieces} whole={@request.scope}/>
        </section>
      }
    </div>
    <aside class="stack"><Asked request={@request}/></aside>
  </div>
}

view Asked(request: ListedRequest) {
  <Facts is_exclusive={request.is_exclusive} scope={request.scope}>
    if not request.note.is_blank() {
      <dt>"Project"</dt>
      <dd class="note">{request.note}</dd>
    }
    if request.closing is some(closing) {
      <dt>
        if closing.is_declined { "Declined" } else { "Withdrawn" }
      </dt>
      <dd>
        <DayOf moment={closing.at}/>
        if not closing.note.is_blank() { <p class="note">"“{closing.note}”"</p> }
      </dd>
    }
  </Facts>
}

view Waiting(request: ListedRequest) {
  action withdraw() {
    skip if running

    detail = "Anything that has been granted stays yours. The rest stops waiting."
    if await dialog.confirm("Withdraw this request?", detail, "Withdraw it", is_destructive: true) {
      await Server.requests.withdraw(request.id)
    }
  }

  <footer class="actions">
    <p class="muted">
      if request.stage is :blocked {
        "Someone else holds these rights. If their license is ended early, the photographer can still grant them to you."
      } else {
        "Waiting for the photographer. Available pieces aren't yours until she grants them."
      }
    </p>
    <button on.click={withdraw()}>"Withdraw"</button>
  </footer>
}
