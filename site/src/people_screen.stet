// The photographer's list of accounts. For a client the query is refused, and they get the error
// page.
import avatar { Avatar }
import widgets/dialog
import ../../src/people { Person }
import ../../src/roles { Role }
import ./layout { Field, Shell }

view PeopleScreen() at "/people" in Shell {
  live everyone = await Server.people.list()
  live waiting = @everyone.filter(is_waiting)

  <title>"People"</title>
  <h1>"People"</h1>
  if not @waiting.is_empty() {
    <section class="applicants">
      <h2>"Waiting for approval"</h2>
      <p class="muted">
        "Once you approve someone, they can make requests and see which rights are taken. To turn them down, disable them."
      </p>
      <ul class="list">
        for person in @waiting { <PersonRow person={person}/> }
      </ul>
    </section>
  }
  <div class="columns">
    <section class="wide">
      <h2>"Accounts"</h2>
      <ul class="list">
        for person in @everyone if not is_waiting(person) { <PersonRow person={person}/> }
      </ul>
    </section>
    <section><h2>"Invite someone"</h2><InviteForm/></section>
  </div>
}

fn is_waiting(person: Person) -> Bool { not person.is_approved and not person.is_disabled }

view InviteForm() {
  <form
    on.submit={
      await Server.people.invite(form)
      form.reset()
    }
  >
    <Field label="Their name" name="name" required autocomplete="off"/>
    <Field label="Their email" name="email" type="email" required autocomplete="off"/>
    <label>
      "Their role"
      <select name="role">
        for role in Role.all key role { <option value={role}>{role.name}</option> }
      </select>
    </label>
    <p class="muted">{photographer_powers}</p>
    <button class="primary">"Invite"</button>
  </form>
}

const photographer_powers =
  "A photographer sees every client's licenses, grants and ends them, and can disable your account."

view PersonRow(person: Person) {
  action give(role: Role) {
    skip if running

    is_sure = role is :client
      or await dialog.confirm(
        "Share your desk with {person.name}?",
        "Their address is {person.email}. {photographer_powers}",
        "Share it",
      )
    if is_sure { await Server.people.set_role(person.id, role) }
  }

  <li tabindex="-1">
    <Avatar name={person.name}/>
    <div>
      {person.name}
      <small>
        "{person.email} · {person.role.name}"
        if person.is_invited { ", invited" }
        if not person.is_approved { ", not approved" }
        if person.is_disabled { ", disabled" }
      </small>
    </div>
    if is_waiting(person) {
      <button
        class="small"
        aria-label="Approve {person.email}"
        on.click={await Server.people.approve(person.id)}
      >
        "Approve"
      </button>
    }
    if person.may_change {
      for role in Role.all.filter(it => it != person.role) key role {
        <button
          class="ghost small"
          aria-label="Make {person.email} a {role.name}"
          on.click={give(role)}
        >
          "Make {role.name}"
        </button>
      }
      verb = if person.is_disabled { "Enable" } else { "Disable" }
      <button
        class="ghost small"
        aria-label="{verb} {person.email}"
        on.click={await Server.people.set_disabled(person.id, not person.is_disabled)}
      >
        {verb}
      </button>
      if person.is_invited {
        <button
          class="ghost small"
          aria-label="Delete {person.email}"
          on.click={await Server.people.withdraw(person.id)}
        >
          "Delete"
        </button>
      }
    }
  </li>
}
