// Where the photographer confirms that she declines a request, and says why.
import calls
import widgets/dialog
import ../../src/decisions { Carved }
import ../../src/requests { ListedRequest }
import ./layout { MessageField }

pub view DeclineForm(request: ListedRequest, decision: calls.deciding_on<Carved>, on.close) {
  <dialog.Dialog aria-label="Decline this request" on.close={on.close()}>
    <form on.submit={await Server.decisions.decline(decision.seen, form)}>
      <h2>"Decline {request.client}'s request?"</h2>
      <p>"Anything that you've granted stays granted. The rest stops waiting."</p>
      if request.stage is :offered { <p>"Your open offer ends too."</p> }
      <MessageField client={request.client} name="note" autofocus/>
      <footer>
        <button type="button" on.click={on.close()}>"Cancel"</button>
        <button class="danger">"Decline it"</button>
      </footer>
    </form>
  </dialog.Dialog>
}
