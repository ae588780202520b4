// The first screen is the photographer's desk, or for a client, their open offers and the catalog.
import widgets/relative_time { RelativeTime }
import ../../share/rights { Day }
import ../../share/wording
import ../../src/account
import ../../src/desk { Desk }
import ../../src/pictures
import ../../src/requests { ListedRequest }
import ./carving { StageBadge }
import ./gallery_screen { Gallery }
import ./layout { Empty, Shell }
import ./preview { Thumbnail }
import ./rows { LicenseRows, OfferRows }

view HomeScreen(edit search: Text = "") at "/" in Shell {
  live me = await Server.account.me()
  live catalog = await Server.pictures.list()
  live overview = await Server.desk.get()

  if @me.is_photographer {
    <PhotographersDesk overview={@overview} has_pictures={not @catalog.is_empty()}/>
  } else {
    <Gallery catalog={@catalog} may_add={false} search={edit @search}>
      <OfferRows
        class="card offers"
        title="Offers for you to answer"
        offers={@overview.offers}
        names_clients={false}
      />
    </Gallery>
  }
}

view PhotographersDesk(overview: Desk, has_pictures: Bool) {
  <title>"Desk"</title>
  <h1>"Desk"</h1>
  if overview.awaiting_approval > 0 {
    <p class="alert applicants">
      <a href="/people">
        "{overview.awaiting_approval.with_noun("person is", "people are")} waiting for approval"
      </a>
    </p>
  }
  <dl class="stats">
    <div><dt>"Ready to decide"</dt><dd>{overview.ready.size}</dd></div>
    <div><dt>"Blocked by a license or offer"</dt><dd>{overview.blocked.size}</dd></div>
    <div><dt>"Licenses in force"</dt><dd>{overview.licenses_in_force}</dd></div>
    <div><dt>"Ending within 30 days"</dt><dd>{overview.ending_soon.size}</dd></div>
  </dl>
  <div class="with-aside">
    <div class="stack queues">
      if not has_pictures {
        <Empty title="Start with your pictures">
          <a href="/pictures">"List a picture"</a> ", and clients can ask to license it."
        </Empty>
      } else if overview.ready.is_empty() {
        <Empty title="Nothing to decide">
          "A request appears here as soon as any piece of it is free."
        </Empty>
      }
      <Queue
        class="ready"
        title="Ready to decide"
        requests={overview.ready}
        lapses={overview.lapses}
      />
      <OfferRows class="card offers" title="Open offers" offers={overview.offers}/>
      <Queue
        class="blocked"
        title="Blocked by a license or offer"
        requests={overview.blocked}
        lapses={overview.lapses}
      />
    </div>
    <aside class="stack">
      <LicenseRows
        class="ending"
        title="Ending soon"
        licenses={overview.ending_soon}
        names_pictures={true}
      />
    </aside>
  </div>
}

view Queue(title: Str, requests: [ListedRequest], lapses: Map<Text, Day>, ...section) {
  if not requests.is_empty() {
    <section ...>
      <h2>{title}</h2>
      <ul>
        for request in requests {
          <QueueRow request={request} lapse={lapses.get(request.id)}/>
        }
      </ul>
    </section>
  }
}

view QueueRow(request: ListedRequest, lapse: Day?) {
  <li>
    <Thumbnail id={request.picture_id} title={request.picture} version={request.preview_version}/>
    <div class="words">
      <a href="/requests/{request.id}">"{request.picture} for {request.client}"</a>
      <p>"{wording.exclusivity(request.is_exclusive)} · {wording.what_and_where(request.scope)}"</p>
      <p class="muted">
        "{wording.dates(request.scope.period)} · asked "
        <RelativeTime at={request.made_at} is_past={true}/>
      </p>
      if lapse is some(deadline) {
        <p class="lapse warning">"Its offer lapsed at {wording.deadline(deadline)}."</p>
      }
    </div>
    <div class="standing">
      <StageBadge stage={request.stage}/>
      <small class="tally muted">{carving.tally(request.pieces)}</small>
    </div>
  </li>
}
