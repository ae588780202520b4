// What the photographer does to other people's accounts. She can share her role, as with an agent.
// Nobody can change their own account here, so a photographer is always left.
//
// Nothing here sets a password or an address, since whoever can do that can sign in as anyone, and
// read what's private to them. People choose their own passwords, by a link that's mailed to them.
import calls
import server/backend { After, Staff, Tx }
import server/members { Member }
import server/password_reset
import server/rules
import ./account
import ./account { UserName }
import ./account_mail
import ./notices
import ./roles { Role, can_act_as_photographer, has_accepted_her_role }
import ./state { database, State }

// If the role went to whoever joined first, a stranger could take over a new server. If no
// photographer can sign in, a new ADMIN_EMAIL adds another, who can then disable the old ones.
pub fn add_photographer() {
  members.add_admin_from_env_with(
    "ADMIN_EMAIL",
    "ADMIN_PASSWORD",
    database,
    Role.photographer.rank(),
    (draft, member) => {
      // The proof that she needs no approval can't see this inside the library.
      if draft.tx.role < Role.photographer.rank() { panic("she's added in her own role") }
      draft.state.names.insert(member.id, "Photographer")
    },
  )
}

// An earlier release disabled accounts without keeping the State's copy.
pub fn copy_all_disabled() {
  database.change(rules.no_caller(), (db, tx) => {
    for member in tx.members.list().items { db.copy_disabled(tx.members, member.id) }
  })
}

pub data Person {
  key id: Text,
  name: Text,
  email: Text,
  role: Role,
  is_invited: Bool,
  is_approved: Bool,
  is_disabled: Bool,
  may_change: Bool,
}

export query list(staff: Staff) -> List<Person> {
  database.members().list().items.map(member => Person {
    id: member.id,
    name: account.name_of(database.state(), member.id),
    email: member.name,
    role: roles.with_rank(member.role),
    is_invited: member.invited,
    is_approved: database.state().is_approved(member.id),
    is_disabled: member.disabled,
    may_change: member.id != staff.id,
  })
}

// Adds a member, and mails them a link. Until they've used it, inviting them again sends a new one.
// Checking the mail settings needs a port, which a transaction can't use. So this returns `After`,
// and Invitation's `save` is the transaction.
export mutation invite(_: Staff, name: UserName, email: Text, role: Role) -> After<Invitation, ()> {
  account_mail.check_can_send()
  After(Invitation { name, email, role })
}

data Invitation { name: UserName, email: Text, role: Role }

Invitation is backend.Change {
  fn save(self, staff: Staff, edit db: State, edit tx: Tx) {
    member = password_reset.invite(edit tx, @email, members.as_staff(staff), database)
    members.set_role(edit tx, member.id, @role.rank(), members.as_staff(staff), database)
    db.names.put(member.id, @name)
  }
}

// Removes someone who hasn't accepted, which ends their link and frees their address.
export mutation withdraw(staff: Staff, edit db: State, edit tx: Tx, id: Text) {
  if db.has_requests(staff, id) {
    fail calls.invalid("There are requests in their name, so they can only be disabled.")
  }

  members.withdraw_invitation(edit tx, id, members.as_staff(staff), database)
  db.names.remove(id)
  db.copy_disabled(tx.members, id)
}

// Lets in someone who joined by themselves. Approving them again does nothing.
export mutation approve(_: Staff, edit db: State, edit tx: Tx, id: Text) {
  claim db.changes_only_standing(old db, id)
  claim if succeeds { db.applicants.row(id) is none }

  member = tx.members.get(id) else fail calls.not_found("There's no such account.")
  if db.is_approved(id) { return }

  // They've been turned down since she looked.
  if member.disabled {
    fail calls.invalid("Their account is disabled. Enable it first.")
  }

  db.applicants.remove(id)
  notices.tell_of_approval(edit tx, member.name)
}

// Sharing her role with someone also approves them.
export mutation set_role(staff: Staff, edit db: State, edit tx: Tx, id: Text, role: Role) {
  claim db.changes_only_standing(old db, id)

  before = tx.members.get(id)
  members.set_role(edit tx, id, role.rank(), members.as_staff(staff), database)
  if is_dismissal(before, tx.members.get(id)) { lower_invitations(staff, edit tx) }
  if role is :photographer { db.applicants.remove(id) }
}

// For someone who has left, or whom she has turned down. They're signed out and can't sign in.
// Their rows stay, but most of their requests leave her lists.
export mutation set_disabled(
  staff: Staff,
  edit db: State,
  edit tx: Tx,
  id: Text,
  is_disabled: Bool,
) {
  claim db.changes_only_standing(old db, id) and identical(db.applicants, (old db).applicants)

  before = tx.members.get(id)
  if is_disabled {
    members.disable(edit tx, id, members.as_staff(staff), database)
  } else {
    members.enable(edit tx, id, members.as_staff(staff), database)
  }

  if is_dismissal(before, tx.members.get(id)) { lower_invitations(staff, edit tx) }
  db.copy_disabled(tx.members, id)
}

// Whether a change to an account takes something from someone who has accepted her role: either the
// role itself, even while they're disabled, or the use of it. Doing the same again, as from an old
// screen, takes nothing, so it leaves alone the invitations that she has sent since.
fn is_dismissal(before: Member?, after: Member?) -> Bool {
  (some(was), some(is_now)) = (before, after) else return false
  (has_accepted_her_role(was) and not has_accepted_her_role(is_now))
    or (can_act_as_photographer(was) and not can_act_as_photographer(is_now))
}

// Makes every waiting invitation a client's. Whoever was dismissed may hold any of their links, and
// nothing records who sent one or gave it its role.
fn lower_invitations(staff: Staff, edit tx: Tx) {
  for member in tx.members.list().items {
    if member.invited and roles.with_rank(member.role) is :photographer {
      members.set_role(edit tx, member.id, Role.client.rank(), members.as_staff(staff), database)
    }
  }
}
