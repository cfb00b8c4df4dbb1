import tasks
import test_tabs { open_tab }
import server/scenarios { TestClient, anonymous, checkpoint, kill, start }
import ./main { play }
import ./people
import ./reset
import ./roles { Role }
import ./scenes { accept_link, id_of, invited, joined, link_from, mailed_code, signed_in }

test "an admin invites someone as staff, demotes them, and disables them"
    with scenarios, test_tabs {
  play(() => {
    (office, since) = (signed_in("admin").open_tab("/account"), checkpoint())
    office.click("People")
    office.type("Their name", "ann")
    office.type("Their email", "ann@example.com")
    office.type("Their role", "caseworker")
    office.click("Invite")
    anonymous().send(Server.reset.set_password(mailed_code("ann", since), "a-password"))

    ann = signed_in("ann")
    expect ann.send(Server.people.list()).size == 2
    office.click("Change ann@example.com")
    office.click("Make applicant")
    office.click("Change it")
    expect ann.send(Server.people.list()) fails e and e.kind is :forbidden
    office.click("Change ann@example.com")
    office.click("Disable")
    expect ann.send(Server.people.list()) fails e and e.kind is :signed_out
  })
}

test "staff can't give a role, or change their equals or an admin" with scenarios {
  play(() => {
    ((ann, _), _) = (invited("ann", :caseworker), invited("bo", :caseworker))
    inviting = Server.people.invite("cy", "cy@example.com", :caseworker)
    expect ann.send(inviting) fails e and e.kind is :forbidden
    for person in ann.send(Server.people.list()) {
      expect ann.send(Server.people.set_disabled(person.id, true)) fails e and e.kind is :forbidden
    }
  })
}

test "an admin can disable another, even the first, but not themselves" with scenarios {
  play(() => {
    ((ann, ann_id), first) = (invited("ann", :admin), signed_in("admin"))
    ann.send(Server.people.set_disabled(id_of(ann, "admin"), true))
    expect first.send(Server.people.list()) fails e and e.kind is :signed_out
    expect ann.send(Server.people.set_disabled(ann_id, true)) fails e and e.kind is :forbidden
  })
}

// ## Invitations from someone who is then disabled or demoted

fn roles_under_people(staff: TestClient) -> List<Text> {
  staff.send(Server.people.list()).map(it => "{it.name} {it.role.name}").sorted()
}

test "disabling someone withdraws the invitations that are still theirs, for good" with scenarios {
  play(() => {
    (admin, (eve, eve_id)) = (signed_in("admin"), invited("eve", :admin))
    (gil, hal) = (link_from(eve, "gil", :admin), link_from(eve, "hal", :caseworker))
    (ivy, _) = (link_from(eve, "ivy", :applicant), link_from(eve, "jo", :applicant))
    expect accept_link(hal)
    jo = link_from(admin, "jo", :applicant)
    kill()
    start([])

    admin.send(Server.people.set_disabled(eve_id, true))
    expect not accept_link(gil) and not accept_link(ivy)
    expect roles_under_people(signed_in("hal"))
      == ["Admin admin", "eve admin", "hal caseworker", "jo applicant"]
    expect accept_link(jo)

    admin.send(Server.people.set_disabled(eve_id, false))
    expect not accept_link(gil)
    expect joined("ivy").send(Server.account.my_name()) == "ivy"
  })
}

test "a demotion withdraws someone's invitations, and a promotion doesn't" with scenarios {
  play(() => {
    ((eve, eve_id), (cara, cara_id)) = (invited("eve", :admin), invited("cara", :caseworker))
    (gil, ivy) = (link_from(eve, "gil", :admin), link_from(cara, "ivy", :applicant))
    admin = signed_in("admin")
    admin.send(Server.people.set_role(eve_id, :caseworker))
    admin.send(Server.people.set_role(cara_id, :admin))
    expect not accept_link(gil) and accept_link(ivy)

    expect accept_link(link_from(admin, "gil", :caseworker))
    expect roles_under_people(admin)
      == ["Admin admin", "cara admin", "eve caseworker", "gil caseworker", "ivy applicant"]
  })
}

// Both senders begin as admins. The first admin takes every step but theirs and the guests'.
type Sender = eve | cara
type Guest = gil | hal | ivy

type Step =
  | invite(Sender, Guest, Role)
  | invite_by_first_admin(Guest)
  | accept(Guest)
  | withdraw(Guest)
  | set_role(Sender, Role)
  | set_disabled(Sender, Bool)
  | restart

type Steps = List<Step> where it.size <= 10

// An account in the model. It has a `link` until that's accepted.
data Account { role: Role, is_disabled: Bool = false, link: Link? = none }
data Link { sender: Text, code: Text }

// `codes` has every link that was mailed.
data Office { accounts: Map<Text, Account>, codes: List<Text> = [] }

fn Office.account(self, name: Str) -> Account { @accounts.get(name) else panic("they have one") }

// Does nothing if the sender isn't allowed to, which other tests cover.
fn Office.invite(edit self, sender: Str, name: Str, role: Role) {
  (from, to) = (@account(sender), @accounts.get(name))
  if from.is_disabled or from.role is :applicant or (to is some(it) and it.link is none) { return }
  if from.role is :caseworker and [role, to?.role else role].any(it => it != :applicant) { return }
  code = link_from(signed_in(sender), name, role)
  @accounts[name] = Account { role, link: Link { sender, code } }
  @codes.push(code)
}

// Takes a step both on the server and in the model.
fn Office.take_step(edit self, step: Step, admin: TestClient) {
  match step {
    :invite(sender, guest, role) => @invite(sender.name, guest.name, role)
    :invite_by_first_admin(guest) => @invite("admin", guest.name, :applicant)
    :accept(guest) => if edit @accounts.get(guest.name) is some(invitee) {
      if invitee.link.take() is some(link) { expect accept_link(link.code) }
    }
    :withdraw(guest) => if @accounts.get(guest.name)?.link is not none {
      admin.send(Server.people.withdraw(id_of(admin, guest.name)))
      _ = @accounts.swap_remove(guest.name)
    }
    :set_role(sender, role) => {
      admin.send(Server.people.set_role(id_of(admin, sender.name), role))
      was = @account(sender.name)
      @accounts[sender.name] = Account { ..was, role }
      if Int(role) < Int(was.role) { @accounts.retain((_, it) => it.link?.sender != sender.name) }
    }
    :set_disabled(sender, is_disabled) => {
      admin.send(Server.people.set_disabled(id_of(admin, sender.name), is_disabled))
      @accounts[sender.name] = Account { ..@account(sender.name), is_disabled }
      if is_disabled { @accounts.retain((_, it) => it.link?.sender != sender.name) }
    }
    :restart => {
      kill()
      start([])
    }
  }
}

test "a link works just until it's used, replaced or withdrawn, or its sender loses a right" (
  steps: Steps,
) with scenarios {
  set_time_limit(5m)
  play(() => {
    for sender in Sender.all { _ = invited(sender.name, :admin) }
    names: List<Text> = ["admin", "eve", "cara"]
    var office = Office { accounts: Map.of(names, name => (name, Account { role: :admin })) }
    first: List<Step> = [:invite(:eve, :gil, :admin), :invite(:cara, :hal, :applicant)]
    admin = signed_in("admin")
    for step in first + steps {
      office.take_step(step, admin)
      listed = admin.send(Server.people.list())
      expect listed.map(it => (it.name.lower_ascii(), it.role.name, it.is_invited)).sorted()
        == office.accounts.map((name, it) => (name, it.role.name, it.link is not none)).sorted()
    }

    for code in office.codes {
      expect accept_link(code) == office.accounts.any((_, it) => it.link?.code == code)
    }
  })
}

test "an invitation that's sent or accepted as its sender is removed leaves no working link"
    with scenarios {
  is_demoted = each(true, false)
  play(() => {
    (admin, (eve, eve_id)) = (signed_in("admin"), invited("eve", :admin))
    hal = link_from(eve, "hal", :caseworker)
    simulate(only: [], () => {
      has_worked = tasks.map_index(3, i => match i {
        0 => eve.post_call(Server.people.invite("gil", "gil@example.com", :admin)).status() == 200
        1 => accept_link(hal)
        else => {
          if is_demoted {
            admin.send(Server.people.set_role(eve_id, :caseworker))
          } else {
            admin.send(Server.people.set_disabled(eve_id, true))
          }

          true
        }
      })

      others = admin.send(Server.people.list()).filter(it => it.name is not "Admin" | "eve")
      expect others.map(it => (it.name, it.is_invited))
        == if has_worked[1] { [("hal", false)] } else { [] }
    })
  })
}

test "an invitee who was disabled or given another role is withdrawn too" with scenarios {
  play(() => {
    (admin, (cara, cara_id)) = (signed_in("admin"), invited("cara", :caseworker))
    (gil, _) = (link_from(cara, "gil", :applicant), link_from(cara, "ivy", :applicant))
    admin.send(Server.people.set_role(id_of(admin, "gil"), :admin))
    cara.send(Server.people.set_disabled(id_of(admin, "ivy"), true))
    admin.send(Server.people.set_disabled(cara_id, true))
    expect not accept_link(gil) and roles_under_people(admin) == ["Admin admin", "cara caseworker"]
  })
}
