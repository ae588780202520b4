// One license, as a record to keep or print, and the photographer's way to end it early.
import calls
import time { Date }
import widgets/dialog
import widgets/toasts
import ../../share/rights { Day, Period }
import ../../share/wording
import ../../src/account
import ../../src/license_page
import ../../src/licenses { ListedLicense, SeenLicense }
import ../../src/licensing { Note }
import ./facts { DayOf, Facts, shown_scope }
import ./layout { Field, MessageField, Shell }
import ./rows { RequestRows, StandingBadge }

view LicenseScreen(id: Text) at "/licenses/{id}" in Shell {
  live me = await Server.account.me()
  live page = await Server.license_page.get(id)
  live license = @page.license

  <title>"License for {@license.picture}"</title>
  <header>
    <hgroup>
      <h1><a href="/pictures/{@license.picture_id}">{@license.picture}</a></h1>
      <p>"Licensed to {@license.client} on " <DayOf moment={@license.granted_at}/></p>
    </hgroup>
    <StandingBadge standing={@license.standing}/>
  </header>
  <div class="with-aside">
    <section class="card stack">
      <h2>"What this license covers"</h2>
      <Terms license={@license}/>
      <footer class="actions">
        <p><a href="/requests/{@license.request_id}">"See the request that it came from"</a></p>
        if @me.is_photographer and @license.standing.is_current {
          <EndButton license={@license} today={@page.today}/>
        }
      </footer>
    </section>
    <aside class="stack">
      <RequestRows class="waiting" title="Waiting for these rights" requests={@page.waiting}/>
    </aside>
  </div>
}

view Terms(license: ListedLicense) {
  if license.in_force is none {
    <p class="alert warning">"This license was canceled, so it gives none of these rights."</p>
  }
  <Facts is_exclusive={license.is_exclusive} scope={shown_scope(license)}>
    if license.fee is some(fee) {
      <dt>"Fee"</dt>
      <dd class="fee">"{fee.in_words()} for the whole offer that this license came from"</dd>
    }
    if license.ending is some(ending) {
      <dt>"Ended early"</dt>
      <dd>
        "On "
        <DayOf moment={ending.at}/>
        ". It was granted until {wording.date(license.scope.period.last)}."
        if not ending.note.is_blank() { <p class="note">"“{ending.note}”"</p> }
      </dd>
    }
  </Facts>
}

view EndButton(license: ListedLicense, today: Day) {
  live decision = calls.deciding_on(SeenLicense { id: license.id, in_force: license.in_force })
  var is_asking = false

  fn end(free_from: Date, note: Note) {
    await Server.licenses.end(@decision.seen, free_from, note)
    @is_asking = false
    toasts.show("The license has been ended.", kind: :success)
  }

  <button on.click={@is_asking = true}>"End early"</button>
  if @is_asking and license.in_force is some(scope) {
    <dialog.Dialog aria-label="End this license early" on.close={@is_asking = false}>
      // allow(unchecked-edit): the date is only a suggestion, and the Seen catches any change.
      <form on.submit={await end(form)}>
        <h2>"End {license.client}'s license?"</h2>
        <FreeFromField period={scope.period} today={today}/>
        <MessageField client={license.client} name="note"/>
        <footer>
          <button type="button" on.click={@is_asking = false}>"Keep it"</button>
          <button class="danger">"End the license"</button>
        </footer>
      </form>
    </dialog.Dialog>
  }
}

view FreeFromField(period: Period, today: Day) {
  var chosen: Date? = Date.from_day_number(max(today, period.first))

  <Field label="Free the rights from" name="free_from" type="date" required value={edit @chosen}/>
  if @chosen?.day_number() is some(day) and today <= day <= period.last {
    <p class="alert warning" role="status">
      if day <= period.first {
        "The whole license will be canceled. This can't be undone."
      } else {
        lost = Period { first: day, last: period.last }
        "Their last day will be {wording.date(day - 1)}, and they'll lose {wording.length(lost)}. This can't be undone."
      }
    </p>
  }
}
