// What the server saves. Rows are held in memory, and each change is synced to a log on disk before
// the reply is sent. access.stet says who may see what, and rules/ how it may change.
part access
part changes
part ledger
part proofs/access
part proofs/offers
part rules
part rules/accounts
part rules/licenses
part rules/offers
part rules/pictures
part rules/requests
part statuses

import calls
import server/backend { Staff, User }
import server/backend_uploads { SavedFile }
import server/members
import server/private_rows { Private }
import server/saved_state
import server/store
import ../share/offering
import ../share/pieces { Piece, Status, share_no_right }
import ../share/rights { Day, Right, Scope, day_of }
import ./licensing {
  Closing, Dealings, Ending, License, Note, Offer, Outcome, Progress, Request, Sale, Terms, Wanted,
}
import ./roles { Role }
import ./titles { title_key }

// A form shows the message that follows each `where`.
pub type UserName = Text
  where not it.is_blank() and it.char_count() <= 100, "Enter a name of up to 100 characters."

pub type Title = Text
  where not it.is_blank() and it.char_count() <= 120, "Enter a title of up to 120 characters."

// A picture is retired and never removed, since its licenses still need it.
pub data Picture { title: Title, caption: Note, is_retired: Bool = false, preview: Preview? = none }

// `version` goes in the image's address, so that a browser notices when it's replaced.
pub data Preview { file: SavedFile, version: Text }

// `title` isn't unique, since an earlier release saved titles that now count as the same. A rule
// keeps any more from being saved.
pub data PictureIndexes { title: store.Index<Text> }

pub PictureIndexes is store.Indexes<Text, Picture> {
  fn add_keys(edit self, _id: Text, picture: Picture) { @title.add(title_key(picture.title)) }
}

pub data RequestIndexes { client: store.Index<Text> }

pub RequestIndexes is store.Indexes<Text, Private<Request>> {
  fn add_keys(edit self, _id: Text, stored: Private<Request>) { @client.add(stored.owner) }
}

pub data LicenseIndexes {
  picture: store.Index<Text>,
  client: store.Index<Text>,
  request: store.Index<Text>,
}

pub LicenseIndexes is store.Indexes<Text, License> {
  fn add_keys(edit self, _id: Text, license: License) {
    @picture.add(license.terms.picture_id)
    @client.add(license.terms.client_id)
    @request.add(license.request_id)
  }
}

// `picture` and `request` have only the offers with no outcome, which are open or have lapsed.
pub data OfferIndexes {
  picture: store.Index<Text>,
  client: store.Index<Text>,
  request: store.Index<Text>,
}

pub OfferIndexes is store.Indexes<Text, Offer> {
  fn add_keys(edit self, _id: Text, offer: Offer) {
    @client.add(offer.asked.client_id)
    if offer.outcome is not none { return }
    @picture.add(offer.asked.picture_id)
    @request.add(offer.request_id)
  }
}

pub type State {
  pub names: store.Table<Text, UserName> = store.Table(),  // by user id

  // The ids of those who joined by themselves and await approval. Every other account is approved,
  // which includes any that was saved before there was this table.
  pub applicants: store.Table<Text, ()> = store.Table(),

  // When the photographer was last told that someone had joined.
  pub last_join_notice: Moment? = none,

  // The ids of the accounts that are disabled. It's a copy, since a query can't read the members.
  pub disabled: store.Table<Text, ()> = store.Table(),

  pub pictures: store.Table<Text, Picture, store.InMemory, PictureIndexes> = store.Table(),

  // A request's note may tell of a book or a campaign that hasn't been announced.
  requests: store.Table<Text, Private<Request>, store.InMemory, RequestIndexes> = store.Table(),

  // A license's secret is its holder, which a Private row would show as its owner. So these are
  // hidden by keeping the whole table inside this module.
  licenses: store.Table<Text, License, store.InMemory, LicenseIndexes> = store.Table(),

  // These are hidden in the same way.
  offers: store.Table<Text, Offer, store.InMemory, OfferIndexes> = store.Table(),
}

pub State is store.Tables

pub const database = saved_state.Database<State>.new()

// Users sign in with an email address that they've shown is theirs. Their session is in a cookie.
pub const store_options: saved_state.Options = saved_state.Options {
  members: members.Options {
    token_transport: :cookie,
    names: :confirmed_emails,
    // If the photographer shares her role, as with an agent, either can take it from the other.
    top_role: Role.photographer.rank(),
  },
}

// Call this after any change to whether an account is disabled, including its removal.
pub fn State.copy_disabled(edit self, accounts: members.Members, member_id: Str) {
  if accounts.get(member_id)?.disabled != true {
    @disabled.remove(member_id)
  } else if not @disabled.has(member_id) {
    @disabled.insert(member_id, ())
  }
}

pub fn State.add_request(edit self, id: Str, request: Request) {
  @requests.insert(id, Private(request.terms.client_id, request))
}

pub fn State.put_request(edit self, id: Str, request: Request) {
  claim @saved_request(id) == request

  @requests.put(id, Private(request.terms.client_id, request))
}
