// Mail that tells a client of a decision, and the photographer of a new request, a new account or
// an answer to an offer. Each is queued in the change that it's about, so it's sent only if that
// was saved.
import error
import json { Json }
import smtp
import server/backend { Tx, User }
import server/jobs
import server/mail
import ../share/fees { Fee }
import ../share/rights { Day, Scope, day_of }
import ../share/wording
import ./licensing { License, Offer, Request }
import ./mail_settings { Mailer }
import ./requests
import ./roles { can_act_as_photographer }
import ./state { database, State }

// Where a notice's link leads. Each is named by its address.
type Screen = requests | people | pictures

data Notice {
  to: Text,
  subject: Text,
  text: Text,
  screen: Screen = :requests,
  request_id: Text? = none,       // the one to open there
  photographer_id: Text? = none,  // It's dropped unless they're still one when it's sent.
}

Notice is Json { is_saved = true }

data Notices {}

Notices is jobs.Queue {
  name = "notices"
  Value = Notice
}

// ## Accounts

// Anyone can join, so this does nothing for an hour after each time that it tells her. It leaves
// out their name, in which a stranger could write her anything.
pub fn tell_of_joining(edit db: State, edit tx: Tx, email: Str) {
  if db.last_join_notice is some(last) and tx.now < last + 1h { return }
  db.last_join_notice = tx.now
  text = "{email} has joined, and is waiting for your approval. You won't be mailed about others who join in the next hour, but they'll be listed here too:"
  tell_photographers(edit tx, "Someone is waiting for your approval", text, :people)
}

pub fn tell_of_approval(edit tx: Tx, to: Str) {
  Notices {}.add(edit tx, to, Notice {
    to,
    subject: "You've been approved",
    text: "The photographer has approved your account. You can now see which rights are free, and ask for a license.",
    screen: :pictures,
  })
}

// ## Requests

// The request that a notice is about, and its picture's title.
pub type Topic { request_id: Text, request: Request, title: Text }

pub fn about(db: State, user: User, request_id: Str) -> Topic {
  claim succeeds == requests.can_list(db, user, request_id)

  request = db.request(user, request_id)
  Topic { request_id, request, title: db.picture(user, request.terms.picture_id).title }
}

pub fn Topic.tell_of_request(self, edit tx: Tx, client_name: Str) {
  text = "{client_name} has asked for “{@title}”:\n\n{@line(@request.terms.scope)}"
  tell_photographers(edit tx, "A new request", text, :requests, request_id: @request_id)
}

pub fn Topic.tell_of_grant(self, edit tx: Tx, granted: [Scope], fee: Fee? = none) {
  text = "You've been granted these rights to “{@title}”:\n\n{@lines(granted, fee)}"
  @tell_client(edit tx, "Your license has been granted", text)
}

pub fn Topic.tell_of_refusal(self, edit tx: Tx, note: Str, ends_offer: Bool) {
  var text =
    "The photographer has declined whatever was still waiting in your request for “{@title}”."
  if ends_offer { text.add(" That ends her offer too.") }
  @tell_client(edit tx, "Your request has been declined", with_note(text, note))
}

pub fn Topic.tell_of_ending(self, edit tx: Tx, ended: License, note: Str) {
  outcome = if ended.in_force() is some(left) {
    "Its last day is now {wording.date(left.period.last)}."
  } else {
    "It has been canceled altogether."
  }

  text = "The photographer has ended this license for “{@title}”:\n\n{@line(ended.terms.scope)}\n\n{outcome}"
  @tell_client(edit tx, "Your license has been ended early", with_note(text, note))
}

pub fn Topic.tell_of_offer(self, edit tx: Tx, offer: Offer) {
  hold = "They're held for you until {wording.deadline(offer.deadline)}. Days that pass before you accept are lost, and the fee stays the same."
  text = "The photographer offers you these rights to “{@title}”:\n\n{@lines(offer.scopes, offer.fee)}\n\n{hold}"
  @tell_client(edit tx, "You've been made an offer", with_note(text, offer.message))
}

pub fn Topic.tell_of_extension(self, edit tx: Tx, offer: Offer, deadline: Day) {
  hold = "They're now held for you until {wording.deadline(deadline)}. {wording.lost_days(offer.scopes, day_of(tx.now))}"
  text = "The photographer has extended her offer of these rights to “{@title}”:\n\n{@lines(offer.scopes, offer.fee)}\n\n{hold}"
  @tell_client(edit tx, "Your offer has been extended", text)
}

pub fn Topic.tell_of_retraction(self, edit tx: Tx, offer: Offer) {
  text = "The photographer has retracted her offer of these rights to “{@title}”:\n\n{@lines(offer.scopes, offer.fee)}\n\nYour request goes on waiting."
  @tell_client(edit tx, "An offer has been retracted", text)
}

// `scopes` are what was granted, or what was turned down.
pub fn Topic.tell_of_answer(
  self,
  edit tx: Tx,
  client_name: Str,
  is_accepted: Bool,
  scopes: [Scope],
  fee: Fee,
) {
  answer = if is_accepted { "accepted" } else { "turned down" }
  text = "{client_name} has {answer} your offer for “{@title}”:\n\n{@lines(scopes, fee)}"
  tell_photographers(
    edit tx,
    "An offer has been {answer}",
    text,
    :requests,
    request_id: @request_id,
  )
}

pub fn Topic.tell_of_withdrawal(self, edit tx: Tx, client_name: Str) {
  text = "{client_name} has withdrawn their request for “{@title}”. That has ended your offer too."
  tell_photographers(
    edit tx,
    "A withdrawal has ended an offer",
    text,
    :requests,
    request_id: @request_id,
  )
}

fn Topic.lines(self, scopes: [Scope], fee: Fee?) -> Text {
  listed = scopes.map(scope => @line(scope)).join("\n")
  if fee is some(agreed) {
    "{listed}\n\nFee for the whole offer: {agreed.in_words()}"
  } else {
    listed
  }
}

fn Topic.line(self, scope: Scope) -> Text {
  kind = wording.exclusivity(@request.terms.is_exclusive)
  "{kind} · {wording.what_and_where(scope)} · {wording.dates(scope.period)}"
}

fn with_note(text: Str, note: Str) -> Text {
  if note.is_blank() { text } else { "{text}\n\n“{note}”" }
}

fn Topic.tell_client(self, edit tx: Tx, subject: Str, text: Str) {
  to = @request.contact
  Notices {}.add(edit tx, to, Notice { to, subject, text, request_id: @request_id })
}

// ## Sending

fn tell_photographers(
  edit tx: Tx,
  subject: Str,
  text: Str,
  screen: Screen,
  request_id: Text? = none,
) {
  for member in tx.members.list().items {
    if not can_act_as_photographer(member) { continue }
    notice = Notice {
      to: member.name,
      subject,
      text,
      screen,
      request_id,
      photographer_id: member.id,
    }

    Notices {}.add(edit tx, member.name, notice)
  }
}

// Sends notices until the server stops. account_mail.stet logs what's wrong with the settings.
pub fn send_queued() {
  (mailer, site_url) = (mail_settings.mailer(), mail_settings.site_url()) catch _ { return }
  Notices {}.run_calls(database, :one_peer, job => send(mailer, site_url, job))
}

fn send(mailer: Mailer, site_url: Href, job: jobs.Job<Notice>) {
  Notice { to, subject, text, screen, request_id, photographer_id } = job.value
  if photographer_id is some(id)
      and database.members().get(id).map(can_act_as_photographer) != true {
    return
  }

  address = smtp.Address.parse_international(to) else fail jobs.give_up(error.other("bad address"))
  link: Href = if request_id is some(id) {
    "{site_url}/{screen.name}/{id}"
  } else {
    "{site_url}/{screen.name}"
  }

  message = smtp.Mail {
    sender: smtp.Mailbox { name: "Picture Rights", address: mailer.sender },
    to: [smtp.Mailbox { name: "", address }],
    subject,
    text: "{text}\n\n{link}\n",
  }

  jobs.require_sent(mail.try_send_smtp(mailer.relay, job.idempotency_key, message))
}
