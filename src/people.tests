import tasks
import test_tabs { BrowserTab, css }
import server/scenarios { TestClient, anonymous, checkpoint, kill, start }
import ../share/samples { french_ads }
import ./helpers/accounts {
  accepted, id_of, invite_by_name, invited, join_with_address, joined, mailed_code, photographer,
  signed_in, stranger,
}
import ./helpers/actions { add_picture, licensed }
import ./license_page
import ./main { play }
import ./reset
import ./roles { Role }

fn unapproved(staff: TestClient) -> List<Text> {
  staff.send(Server.people.list()).filter(it => not it.is_approved).map(it => it.name)
}

test "the photographer invites an agent, demotes them, and disables them"
    with scenarios, test_tabs {
  play(() => {
    (office, since) = (photographer().open_tab("/"), checkpoint())
    office.click("People")
    office.type("Their name", "ann")
    office.type("Their email", "ann@example.com")
    office.type("Their role", "photographer")
    office.click("Invite")
    anonymous().send(Server.reset.set_password(mailed_code("ann", since), "a-password"))

    ann = signed_in("ann")
    expect ann.send(Server.people.list()).size == 2
    office.click("Make ann@example.com a client")
    expect ann.send(Server.people.list()) fails e and e.kind is :forbidden
    office.click("Disable ann@example.com")
    expect ann.send(Server.people.list()) fails e and e.kind is :signed_out
  })
}

test "a client can't invite anyone, give a role or disable an account" with scenarios {
  play(() => {
    ((ann, ann_id), (_, bo_id)) = (invited("ann"), invited("bo"))
    inviting = Server.people.invite("cy", "cy@example.com", :client)
    expect ann.send(inviting) fails e and e.kind is :forbidden
    expect ann.send(Server.people.set_role(ann_id, :photographer)) fails e and e.kind is :forbidden
    expect ann.send(Server.people.set_disabled(bo_id, true)) fails e and e.kind is :forbidden
  })
}

test "a photographer can disable another, even the first, but not themselves" with scenarios {
  play(() => {
    ((ann, ann_id), first) = (invited("ann", :photographer), photographer())
    ann.send(Server.people.set_disabled(id_of(ann, "mara"), true))
    expect first.send(Server.people.list()) fails e and e.kind is :signed_out
    expect ann.send(Server.people.set_disabled(ann_id, true)) fails e and e.kind is :forbidden
  })
}

test "those who are waiting come first, and she approves one and turns another down"
    with scenarios, test_tabs {
  play(() => {
    (_, _, _, _) = (joined("ann"), invited("bo"), stranger("eve"), stranger("flo"))
    office = photographer().open_tab("/people")
    expect office.texts(css(".applicants li > div")).sorted() == [
      "eve eve@example.com · client, not approved",
      "flo flo@example.com · client, not approved",
    ]

    office.click("Approve eve@example.com")
    office.click("Disable flo@example.com")
    expect office.count(css(".applicants")) == 0
    expect office.is_visible("eve@example.com · client")
    expect office.is_visible("flo@example.com · client, not approved, disabled")

    office.click("Enable flo@example.com")
    expect office.texts(css(".applicants small")) == ["flo@example.com · client, not approved"]
    kill()
    start([])
    expect unapproved(photographer()) == ["flo"]
  })
}

test "only someone with her role approves an account, and not one that's disabled" with scenarios {
  play(() => {
    (mara, ann, eve) = (photographer(), joined("ann"), stranger("eve"))
    ((agent, _), eve_id) = (invited("cy", :photographer), id_of(mara, "eve"))
    for caller in [eve, ann] {
      expect caller.send(Server.people.approve(eve_id)) fails e and e.kind is :forbidden
    }

    expect mara.send(Server.people.approve("nobody")) fails e and e.kind is :not_found
    agent.send(Server.people.set_disabled(eve_id, true))
    expect mara.send(Server.people.approve(eve_id)) fails e and e.message.contains("Enable it")
    agent.send(Server.people.set_disabled(eve_id, false))
    expect unapproved(mara) == ["eve"]
    agent.send(Server.people.approve(eve_id))
    expect unapproved(mara).is_empty()
  })
}

test "sharing her role approves someone for good, and making them a client doesn't" with scenarios {
  play(() => {
    (mara, _) = (photographer(), stranger("eve"))
    eve_id = id_of(mara, "eve")
    mara.send(Server.people.set_role(eve_id, :client))
    expect mara.post_call(Server.people.invite("eve", "eve@example.com", :client)).status() == 409
    expect unapproved(mara) == ["eve"]
    mara.send(Server.people.set_role(eve_id, :photographer))
    mara.send(Server.people.set_role(eve_id, :client))
    expect unapproved(mara).is_empty()
  })
}

// ## Invitations to her role

const invitees: [Str] = ["al2", "dee", "eve"]

// Returns the id of Al, who has her role, and the codes of three who have been invited to it.
fn al_and_invitees() -> (Text, List<Text>) {
  (al, al_id) = invited("al", :photographer)
  codes: List<Text> = [
    invite_by_name(al, "al2", :photographer),
    invite_by_name(al, "dee", :client),
    invite_by_name(photographer(), "eve", :photographer),
  ]

  al.send(Server.people.set_role(id_of(al, "dee"), :photographer))
  (al_id, codes)
}

test "once an agent loses her role, those who were invited to it come in as clients"
    with scenarios, test_tabs {
  buttons: List<Str> = each(
    ["Disable al@example.com"],
    ["Make al@example.com a client"],
    ["Disable al@example.com", "Enable al@example.com"],
  )
  play(() => {
    anns = licensed(
      joined("ann"),
      add_picture(photographer(), "Fog"),
      french_ads("2027-03-01", "2027-05-31"),
    )
    ((_, codes), office) = (al_and_invitees(), photographer().open_tab("/people"))
    for button in buttons { office.click(button) }
    for name in invitees {
      expect office.is_visible("{name}@example.com · client, invited")
    }

    kill()
    start([])
    for at, name in invitees {
      newcomer = accepted(name, codes[at])
      expect newcomer.send(Server.people.list()) fails e and e.kind is :forbidden
      expect newcomer.send(Server.license_page.get(anns.id)) fails e and e.kind is :not_found
    }
  })
}

test "she can give her role again to someone whose invitation has lost it" with scenarios {
  play(() => {
    ((al_id, codes), mara) = (al_and_invitees(), photographer())
    mara.send(Server.people.set_disabled(al_id, true))
    mara.send(Server.people.set_role(id_of(mara, "eve"), :photographer))
    expect accepted("eve", codes[2]).send(Server.account.me()).is_photographer
  })
}

test "disabling a client, or someone who hasn't accepted, leaves an invitation alone"
    with scenarios {
  play(() => {
    (mara, _) = (photographer(), joined("cy"))
    code = invite_by_name(mara, "eve", :photographer)
    _ = invite_by_name(mara, "flo", :photographer)
    for name in ["cy", "flo"] {
      mara.send(Server.people.set_disabled(id_of(mara, name), true))
    }

    expect accepted("eve", code).send(Server.account.me()).is_photographer
  })
}

test "disabling an agent again leaves a new invitation alone, and making him a client doesn't"
    with scenarios {
  play(() => {
    ((_, al_id), mara) = (invited("al", :photographer), photographer())
    mara.send(Server.people.set_disabled(al_id, true))
    _ = invite_by_name(mara, "eve", :photographer)
    mara.send(Server.people.set_disabled(al_id, true))
    expect invitations(mara) == [("eve", :photographer)]
    mara.send(Server.people.set_role(al_id, :client))
    expect invitations(mara) == [("eve", :client)]
  })
}

fn invitations(staff: TestClient) -> List<(Text, Role)> {
  staff.send(Server.people.list()).filter(it => it.is_invited).map(it => (it.name, it.role))
}

type Name = al | bo | cy | di

// An agent is the one who does it, if `by` names one who can sign in. Otherwise she does.
type Deed =
  | invite(Name, Role, by: Name)
  | bring_in_agent(Name)
  | accept(Name)
  | set_role(Name, Role, by: Name)
  | set_disabled(Name, Bool, by: Name)
  | delete(Name)
  | restart

type Deeds = List<Deed> where 10 <= it.size <= 24

data ModelAccount {
  id: Text,
  role: Role,
  code: Text?,  // A link ends when it's used, or when they're disabled.
  is_invited: Bool = true,
  is_disabled: Bool = false,
}

fn ModelAccount.is_agent(self) -> Bool { @role is :photographer and not @is_invited }

data Office { mara: TestClient, accounts: Map<Name, ModelAccount> = Map() }

test "an account has her role just if it was given it, and accepted before any agent lost it" (
  deeds: Deeds,
) with scenarios {
  set_time_limit(2m)
  play(() => {
    var office = Office { mara: photographer() }
    for deed in [Deed.bring_in_agent(:al)] + deeds {
      office.perform(deed)
      listed = office.mara.send(Server.people.list()).filter(person => person.may_change)
      expect listed.size == office.accounts.size
      for person in listed {
        expect office.accounts.any((_, it) => {
          (it.id, it.role, it.is_invited, it.is_disabled)
            == (person.id, person.role, person.is_invited, person.is_disabled)
        })
      }
    }

    // The harm itself, seen by whoever can still come in.
    for name in office.accounts.keys() {
      office.perform(:set_disabled(name, false, by: name))
      office.perform(:accept(name))
      if office.accounts.get(name)?.is_invited == true { continue }
      expect signed_in(name.name).post_call(Server.people.list()).status()
        == if office.accounts.get(name)?.role == :photographer { 200 } else { 403 }
    }
  })
}

fn Office.perform(edit self, deed: Deed) {
  match deed {
    :invite(name, role, by) => {
      if @accounts.get(name) is some(known) and (not known.is_invited or known.is_disabled) {
        return
      }

      code = invite_by_name(@caller(by, name), name.name, role)
      @accounts[name] = ModelAccount { id: id_of(@mara, name.name), role, code }
    }
    :bring_in_agent(name) => {
      @perform(:invite(name, :photographer, by: name))
      @perform(:accept(name))
    }
    :accept(name) => if edit @accounts.get(name) is some(known) {
      code = known.code.take() else return
      _ = accepted(name.name, code)
      known.is_invited = false
    }
    :set_role(name, role, by) => if @accounts.get(name) is some(known) {
      @caller(by, name).send(Server.people.set_role(known.id, role))
      is_dismissal = role is :client and known.is_agent()
      @accounts[name] = ModelAccount { ..known, role }
      if is_dismissal { @lower_invitations() }
    }
    :set_disabled(name, is_disabled, by) => if @accounts.get(name) is some(known) {
      @caller(by, name).send(Server.people.set_disabled(known.id, is_disabled))
      is_dismissal = is_disabled and not known.is_disabled and known.is_agent()
      code = if is_disabled { none } else { copy known.code }
      @accounts[name] = ModelAccount { ..known, is_disabled, code }
      if is_dismissal { @lower_invitations() }
    }
    :delete(name) => if @accounts.get(name) is some(known) and known.is_invited {
      @mara.send(Server.people.withdraw(known.id))
      _ = @accounts.swap_remove(name)
    }
    :restart => {
      kill()
      start([])
    }
  }
}

fn Office.caller(self, by: Name, subject: Name) -> TestClient {
  can_act = by != subject and @accounts.get(by) is some(it) and it.is_agent() and not it.is_disabled
  if can_act { signed_in(by.name) } else { @mara }
}

fn Office.lower_invitations(edit self) {
  for _, edit known in @accounts {
    if known.is_invited { known.role = :client }
  }
}

test "an agent can't slip an invitation to her role past his own dismissal" with scenarios {
  is_disabled = each(true, false)
  play(() => {
    ((al, al_id), mara) = (invited("al", :photographer), photographer())
    _ = invite_by_name(al, "dee", :client)
    racing = [
      Server.people.invite("al2", "al2@example.com", :photographer),
      Server.people.set_role(id_of(al, "dee"), :photographer),
    ]

    dismissal = if is_disabled {
      Server.people.set_disabled(al_id, true)
    } else {
      Server.people.set_role(al_id, :client)
    }

    simulate(only: [], () => {
      _ = tasks.map_index(3, i => {
        if i < 2 { _ = al.post_call(racing[i]) } else { mara.send(dismissal) }
      })

      expect mara.send(Server.people.list()).all(it => not it.is_invited or it.role is :client)
    })
  })
}

// ## On a phone

// Nothing that matches is cut off, or lies beyond the screen's edge.
fn expect_whole(tab: BrowserTab, selector: Str, width: Int = 390) {
  expect not tab.overflows_horizontally(css("html, {selector}, {selector} *"))
  boxes = tab.bounding_boxes(css("{selector}, {selector} *"))
  expect not boxes.is_empty()
  expect boxes.all(box => box.x >= 0.0 and box.x + box.width <= F64(width))
}

test "on a phone she can tell an applicant from an impostor with a longer address"
    with scenarios, test_tabs {
  real = "ann.lindqvist@northlightbooks.example"
  fake = "{real}.evil.test"
  play(() => {
    for email in [real, fake] { join_with_address("Ann Lindqvist", email) }
    office = photographer().open_tab("/people")
    office.resize(390, 800)
    expect office.texts(css(".applicants small"))
      == ["{real} · client, not approved", "{fake} · client, not approved"]
    expect_whole(office, ".applicants li")

    office.click("Make {fake} a photographer")
    expect office.has_text(css("dialog"), fake)
    expect_whole(office, "dialog")
    for target in ["Cancel", "Approve {real}", "Disable {fake}"] { office.click(target) }
    expect office.texts(css(".wide small"))[1..]
      == ["{real} · client", "{fake} · client, not approved, disabled"]
    expect_whole(office, ".wide li")
  })
}

test "wherever she's shown an address she can read all of it, however long it or its name is"
    with scenarios, test_tabs {
  set_time_limit(2m)
  longest = "{"w".repeat(64)}@{"{"w".repeat(59)}.".repeat(3)}example"
  (name, email): (UserName, Text) = each(("Ann", longest), ("W".repeat(100), "ann@example.com"))
  width = each(320, 390, 1_280)
  play(() => {
    mara = photographer()
    join_with_address(name, email)
    mara.send(Server.people.invite(name, "i{email[1..]}", :photographer))
    office = mara.open_tab("/people")
    office.resize(width, 800)
    expect office.count(css("main li")) == 3
    expect_whole(office, "main li", width)

    office.click("Make {email} a photographer")
    expect office.has_text(css("dialog"), email)
    expect_whole(office, "dialog", width)
    for target in ["Cancel", "Approve {email}"] { office.click(target) }
    expect_whole(office, "main li", width)

    office.visit("/pictures/{add_picture(mara, "Fog")}/request")
    office.type("Client", name)
    expect office.has_text(css("[role=listbox]"), email)
    expect_whole(office, "[role=listbox]", width)
  })
}
