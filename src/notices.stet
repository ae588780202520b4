// Mail that tells a client of a decision, and the photographer of a new request. Each is queued in
// the change that it's about, so it's sent only if that was saved.
import error
import json { Json }
import smtp
import server/backend { Tx, User }
import server/jobs
import server/mail
import server/members { Member }
import ../share/rights { Scope }
import ../share/wording
import ./licensing { License, Request }
import ./mail_settings { Mailer }
import ./requests
import ./roles
import ./state { database, State }

// If it has a `photographer_id`, it's dropped unless they're still one when it's sent.
data Notice { to: Text, subject: Text, text: Text, request_id: Text, photographer_id: Text? = none }
Notice is Json { is_saved = true }

data Notices {}

Notices is jobs.Queue {
  name = "notices"
  Value = Notice
}

// The request that a notice is about, and its picture's title.
pub type Topic { request_id: Text, request: Request, title: Text }

pub fn about(db: State, user: User, request_id: Str) -> Topic {
  claim succeeds == requests.can_list(db, user, request_id)

  request = db.request(user, request_id)
  Topic { request_id, request, title: db.picture(user, request.terms.picture_id).title }
}

pub fn Topic.tell_of_request(self, edit tx: Tx, client_name: Str) {
  text = "{client_name} has asked for “{@title}”:\n\n{@line(@request.terms.scope)}"
  for member in tx.members.list().items {
    if sees_every_request(member) {
      @queue(edit tx, member.name, "A new request", text, photographer_id: member.id)
    }
  }
}

fn sees_every_request(member: Member) -> Bool {
  roles.with_rank(member.role) is :photographer and not member.disabled and not member.invited
}

pub fn Topic.tell_of_grant(self, edit tx: Tx, granted: [Scope]) {
  lines = granted.map(scope => @line(scope)).join("\n")
  text = "You've been granted these rights to “{@title}”:\n\n{lines}"
  @queue(edit tx, @request.contact, "Your license has been granted", text)
}

pub fn Topic.tell_of_refusal(self, edit tx: Tx, note: Str) {
  text = "The photographer has declined whatever was still waiting in your request for “{@title}”."
  @queue(edit tx, @request.contact, "Your request has been declined", with_note(text, note))
}

pub fn Topic.tell_of_ending(self, edit tx: Tx, ended: License, note: Str) {
  outcome = if ended.in_force() is some(left) {
    "Its last day is now {wording.date(left.period.last)}."
  } else {
    "It has been canceled altogether."
  }

  text = "The photographer has ended this license for “{@title}”:\n\n{@line(ended.terms.scope)}\n\n{outcome}"
  @queue(edit tx, @request.contact, "Your license has been ended early", with_note(text, note))
}

fn Topic.line(self, scope: Scope) -> Text {
  kind = wording.exclusivity(@request.terms.is_exclusive)
  "{kind} · {wording.what_and_where(scope)} · {wording.dates(scope.period)}"
}

fn with_note(text: Str, note: Str) -> Text {
  if note.is_blank() { text } else { "{text}\n\n“{note}”" }
}

fn Topic.queue(self, edit tx: Tx, to: Str, subject: Str, text: Str, photographer_id: Text? = none) {
  Notices {}.add(edit tx, to, Notice {
    to,
    subject,
    text,
    request_id: @request_id,
    photographer_id,
  })
}

// Sends notices until the server stops. account_mail.stet logs what's wrong with the settings.
pub fn send_queued() {
  (mailer, site_url) = (mail_settings.mailer(), mail_settings.site_url()) catch _ { return }
  Notices {}.run_calls(database, :one_peer, job => send(mailer, site_url, job))
}

fn send(mailer: Mailer, site_url: Href, job: jobs.Job<Notice>) {
  Notice { to, subject, text, request_id, photographer_id } = job.value
  if photographer_id is some(id) and database.members().get(id).map(sees_every_request) != true {
    return
  }

  address = smtp.Address.parse_international(to) else fail jobs.give_up(error.other("bad address"))
  link: Href = "{site_url}/requests/{request_id}"
  message = smtp.Mail {
    sender: smtp.Mailbox { name: "Picture Rights", address: mailer.sender },
    to: [smtp.Mailbox { name: "", address }],
    subject,
    text: "{text}\n\n{link}\n",
  }

  jobs.require_sent(mail.try_send_smtp(mailer.relay, job.idempotency_key, message))
}
