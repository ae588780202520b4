// Where a client says what they need, and watches it being carved as they choose.
import calls
import router
import time { Date }
import widgets/toasts
import ../../share/rights { Day, Period, Scope, Territories, Territory, Use, Uses }
import ../../share/stages { Stage, stage_of }
import ../../src/licensing { Note, Wanted }
import ../../src/requests
import ./carving { PieceList, RightsMap }
import ./layout { Empty, Field }
import ./scope_fields { TerritoryToggles, UseToggles }

data Choices {
  is_exclusive: Bool = false,
  uses: List<Use> = [],
  territories: List<Territory> = [],
  first: Date?,
  last: Date?,
}

// The photographer asks for a client, whom she may not have chosen yet.
pub type Asker = client | photographer(client_id: Text?)

type Reading = complete(Wanted) | incomplete(advice: Text)

fn Choices.for_a_year_from(today: Day) -> Choices {
  first = Date.from_day_number(today)
  Choices { first, last: first.plus_months(12)?.plus_days(-1) }
}

fn Choices.read(self, picture_id: Str, asker: Asker, today: Day) -> Reading {
  if asker is :photographer(none) { return :incomplete("Choose a client.") }
  uses = Uses.of(@uses) else return :incomplete("Choose at least one use.")
  territories =
    Territories.of(@territories) else return :incomplete("Choose at least one territory.")
  first = @first?.day_number() else return :incomplete("Choose a first day.")
  last = @last?.day_number() else return :incomplete("Choose a last day.")
  if first < today {
    return :incomplete("That first day has passed. Choose today or a later day.")
  }

  if last < first {
    return :incomplete("The last day can't come before the first.")
  }

  scope = Scope { territories, uses, period: Period { first, last } }
  client_id = if asker is :photographer(chosen) { chosen } else { none }
  :complete(Wanted { picture_id, is_exclusive: @is_exclusive, scope, client_id })
}

// `children` goes above the other fields.
pub view RequestForm(picture_id: Text, today: Day, asker: Asker, children: view()) {
  var choices = Choices.for_a_year_from(today)
  live reading = @choices.read(picture_id, asker, today)

  fn send(note: Note) {
    wanted = match @reading {
      :complete(chosen) => chosen
      :incomplete(advice) => fail calls.invalid(advice)
    }

    id = await Server.requests.make(wanted, note)
    toasts.show("The request has been sent.", kind: :success)
    router.push("/requests/{id}")
  }

  // allow(unchecked-edit): this adds a request, and only suggests its dates.
  <form class="request-form" on.submit={await send(form)}>
    <div class="card stack">
      <h2>"Ask for a license"</h2>
      children()
      <KindChoice is_exclusive={edit @choices.is_exclusive}/>
      <UseToggles uses={edit @choices.uses}/>
      <TerritoryToggles territories={edit @choices.territories}/>
      <div class="pair">
        <Field label="First day" type="date" value={edit @choices.first}/>
        <Field label="Last day" type="date" value={edit @choices.last}/>
        <small class="muted">"Both days are included. Today's date goes by UTC."</small>
      </div>
      <label>
        "What's it for?"
        <textarea name="note" aria-label="What's it for?" maxlength="2000"></textarea>
        <small>
          match asker {
            :client => "No other client can read this."
            :photographer(_) => "The client will read this, so don't name another client."
          }
        </small>
      </label>
    </div>
    <div class="card stack result">
      <h2>"What's free"</h2>
      match @reading {
        :complete(wanted) => <TrialCarving wanted={wanted}/>
        :incomplete(advice) => <Empty title={advice}>
          "You'll see here which pieces are free, to the day."
        </Empty>
      }
      <footer class="actions">
        <p class="muted">"Asking reserves nothing until the photographer grants it."</p>
        <button class="primary">"Send request"</button>
      </footer>
    </div>
  </form>
}

view KindChoice(edit is_exclusive: Bool) {
  <div class="pair kinds" role="radiogroup" aria-label="Kind of license">
    <label>
      <input
        type="radio"
        name="kind"
        aria-label="Shared"
        checked={not @is_exclusive}
        on.change={@is_exclusive = false}
      />
      <span>"Shared" <small>"Others may license it too."</small></span>
    </label>
    <label>
      <input
        type="radio"
        name="kind"
        aria-label="Exclusive"
        checked={@is_exclusive}
        on.change={@is_exclusive = true}
      />
      <span>"Exclusive" <small>"Nobody else gets these rights."</small></span>
    </label>
  </div>
}

view TrialCarving(wanted: Wanted) {
  live latest = Server.requests.preview(wanted)
  live kept = calls.keep_previous(@latest)

  <div class="stack" class.stale={@kept.is_stale}>
    if @latest.failure is some(refusal) and refusal.kind is :invalid {
      <p class="alert warning" role="status">{refusal.message}</p>
    } else if @kept.value is some(trial) {
      <p role="status">{outlook(stage_of(trial.pieces))}</p>
      <PieceList pieces={trial.pieces} whole={trial.scope.period}/>
      if trial.pieces.size > 1 {
        <RightsMap pieces={trial.pieces} whole={trial.scope}/>
      }
    }
  </div>
}

table outlook(stage: Stage) -> Str {
  :free        => "All of this is free."
  :partly_free => "Part of this is free. The rest is held by someone else, and would wait in case that ends early."
  :blocked     => "All of this is held by someone else. You can still ask, and wait in case that ends early."
  else         => "These days have passed."
}
