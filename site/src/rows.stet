// Short lists of requests, offers and licenses, mostly for the side of a screen. Each is left out
// if it's empty.
import ../../share/stages { Standing }
import ../../share/wording
import ../../src/licenses { ListedLicense }
import ../../src/offers { ListedOffer }
import ../../src/requests { ListedRequest }
import ./carving { StageBadge }
import ./facts { shown_scope }

pub view LicenseRows(
  title: Str,
  licenses: [ListedLicense],
  names_pictures: Bool = false,
  ...section,
) {
  if not licenses.is_empty() {
    <section ...>
      <h2>{title}</h2>
      <ul class="list">
        for license in licenses {
          <li>
            <div>
              <a href="/licenses/{license.id}">
                if names_pictures {
                  "{license.picture} · {license.client}"
                } else {
                  "{license.client} · {wording.exclusivity(license.is_exclusive)}"
                }
              </a>
              <small>{wording.what_and_where(license.scope)}</small>
              <small>{wording.dates(shown_scope(license).period)}</small>
            </div>
            <StandingBadge standing={license.standing}/>
          </li>
        }
      </ul>
    </section>
  }
}

pub view RequestRows(title: Str, requests: [ListedRequest], ...section) {
  if not requests.is_empty() {
    <section ...>
      <h2>{title}</h2>
      <ul class="list">
        for request in requests {
          <li>
            <div>
              <a href="/requests/{request.id}">
                "{request.client} · {wording.exclusivity(request.is_exclusive)}"
              </a>
              <small>{wording.what_and_where(request.scope)}</small>
              <small>{wording.dates(request.scope.period)}</small>
            </div>
            <StageBadge stage={request.stage}/>
          </li>
        }
      </ul>
    </section>
  }
}

pub view OfferRows(title: Str, offers: [ListedOffer], names_clients: Bool = true, ...section) {
  if not offers.is_empty() {
    <section ...>
      <h2>{title}</h2>
      <ul class="list">
        for offer in offers {
          <li>
            <div>
              <a href="/requests/{offer.request_id}">
                if names_clients { "{offer.picture} for {offer.client}" } else { "{offer.picture}" }
              </a>
              <small>
                "{wording.exclusivity(offer.is_exclusive)} · held until {wording.deadline(offer.deadline)}"
              </small>
            </div>
            <span class="badge offered">{offer.fee.in_words()}</span>
          </li>
        }
      </ul>
    </section>
  }
}

pub view StandingBadge(standing: Standing) {
  <span
    class="badge standing"
    class.held={standing is :active}
    class.primary={standing is :upcoming}
  >
    {standing.label}
  </span>
}
