// Where the photographer prices the pieces that she has ticked, and sees them cut as she types.
import calls
import time { Date }
import widgets/dialog
import ../../share/fees { Currency, Fee }
import ../../share/offering
import ../../share/pieces { Piece }
import ../../share/rights { Day, Scope }
import ../../share/wording
import ../../src/decisions { Proposal }
import ../../src/licensing { Note }
import ../../src/requests { ListedRequest }
import ./carving { PieceList }
import ./layout { Field, MessageField }

pub view OfferForm(
  request: ListedRequest,
  chosen: [Scope],
  today: Day,
  on.send: Proposal,
  on.close,
) {
  var first: Date? = none
  var last: Date? = none
  var typed_fee = ""
  var currency = Currency.eur
  var deadline: Date? = none
  live scopes = offering.cut(chosen, @first?.day_number(), @last?.day_number())
  live fee = fees.read_amount(@typed_fee).map(amount => Fee { amount, currency: @currency })

  fn send(message: Note) {
    price = @fee else fail calls.invalid(
      "Enter a fee from 0.00 to 9,999,999.99, with at most two digits after the point.",
      field: "fee",
    )

    until = @deadline else fail calls.invalid("Choose a deadline.", field: "deadline")
    if offering.objection(@scopes, until.day_number(), today) is some(reason) {
      fail calls.invalid(reason)
    }

    await on.send(Proposal { first: @first, last: @last, fee: price, deadline: until, message })
  }

  <dialog.Dialog class="offer-form" aria-label="Make an offer" on.close={on.close()}>
    // allow(unchecked-edit): this adds an offer, and starts from nothing that's saved.
    <form on.submit={await send(form)}>
      <h2>"Make {request.client} an offer"</h2>
      <div class="pair">
        <Field label="First day" type="date" value={edit @first}/>
        <Field label="Last day" type="date" value={edit @last}/>
        <small class="muted">"Leave these blank to offer the ticked pieces whole."</small>
      </div>
      if @scopes.is_empty() {
        <p class="alert warning" role="status">
          "Nothing is left of the ticked pieces on those days."
        </p>
      } else {
        <PieceList
          pieces={@scopes.map(scope => Piece { scope, status: :offered })}
          whole={request.scope.period}
        />
      }
      <div class="pair">
        <Field label="Fee" name="fee" inputmode="decimal" autofocus value={edit @typed_fee}/>
        <label>
          "Currency"
          <select aria-label="Currency" value={edit @currency}>
            for choice in Currency.all { <option value={choice.name}>{choice.code}</option> }
          </select>
        </label>
      </div>
      <Field label="Deadline" name="deadline" type="date" value={edit @deadline}/>
      <MessageField client={request.client} name="message"/>
      if @fee is some(price) and @deadline is some(until) and not @scopes.is_empty() {
        <p class="summary" role="status">
          "{price.in_words()} for {@scopes.size.with_noun("piece", "pieces")}, held until {wording.deadline(until.day_number())}."
        </p>
      }
      <footer>
        <button type="button" on.click={on.close()}>"Cancel"</button>
        <button class="primary">"Send the offer"</button>
      </footer>
    </form>
  </dialog.Dialog>
}
