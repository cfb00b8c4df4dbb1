import test_tabs { open_tab }
import server/scenarios { TestClient, anonymous, checkpoint, kill, start }
import ./account { joined, mailed_code, signed_in }
import ./main { play }
import ./people
import ./reset
import ./roles { Role }

// Returns someone whom the admin has invited, and their account's id.
pub fn invited(name: Str, role: Role = :applicant) -> (TestClient, Text) {
  admin = signed_in("admin")
  expect is_accepted(link_from(admin, name, role))
  (signed_in(name), id_of(admin, name))
}

// Invites someone, and returns the code in their link.
fn link_from(sender: TestClient, name: Str, role: Role) -> Text {
  since = checkpoint()
  sender.send(Server.people.invite(name, "{name}@example.com", role))
  mailed_code(name, since)
}

// Uses a link, and returns whether it worked.
fn is_accepted(code: Str) -> Bool {
  status = anonymous().post_call(Server.reset.set_password(code, "a-password")).status()
  expect status is 200 | 403
  status == 200
}

fn id_of(staff: TestClient, name: Str) -> Text {
  everyone = staff.send(Server.people.list())
  copy (everyone.first_where(it => it.email == "{name}@example.com") else panic("not listed")).id
}

test "an admin invites someone as staff, demotes them, and disables them"
    with scenarios, test_tabs {
  play(() => {
    (office, since) = (signed_in("admin").open_tab("/account"), checkpoint())
    office.click("People")
    office.type("Their name", "ann")
    office.type("Their email", "ann@example.com")
    office.type("Their role", "caseworker")
    office.click("Invite")
    anonymous().send(Server.reset.set_password(mailed_code("ann", since), "a-password"))

    ann = signed_in("ann")
    expect ann.send(Server.people.list()).size == 2
    office.click("Change ann@example.com")
    office.click("Make applicant")
    office.click("Change it")
    expect ann.send(Server.people.list()) fails e and e.kind is :forbidden
    office.click("Change ann@example.com")
    office.click("Disable")
    expect ann.send(Server.people.list()) fails e and e.kind is :signed_out
  })
}

test "staff can't give a role, or change their equals or an admin" with scenarios {
  play(() => {
    ((ann, _), _) = (invited("ann", :caseworker), invited("bo", :caseworker))
    inviting = Server.people.invite("cy", "cy@example.com", :caseworker)
    expect ann.send(inviting) fails e and e.kind is :forbidden
    for person in ann.send(Server.people.list()) {
      expect ann.send(Server.people.set_disabled(person.id, true)) fails e and e.kind is :forbidden
    }
  })
}

test "an admin can disable another, even the first, but not themselves" with scenarios {
  play(() => {
    ((ann, ann_id), first) = (invited("ann", :admin), signed_in("admin"))
    ann.send(Server.people.set_disabled(id_of(ann, "admin"), true))
    expect first.send(Server.people.list()) fails e and e.kind is :signed_out
    expect ann.send(Server.people.set_disabled(ann_id, true)) fails e and e.kind is :forbidden
  })
}

// ## Invitations from someone who is then disabled or demoted

fn roles_under_people(staff: TestClient) -> List<Text> {
  staff.send(Server.people.list()).map(it => "{it.name} {it.role.name}").sorted()
}

test "disabling someone withdraws the invitations that are still theirs, for good" with scenarios {
  play(() => {
    (admin, (eve, eve_id)) = (signed_in("admin"), invited("eve", :admin))
    (gil, hal) = (link_from(eve, "gil", :admin), link_from(eve, "hal", :caseworker))
    (ivy, _) = (link_from(eve, "ivy", :applicant), link_from(eve, "jo", :applicant))
    expect is_accepted(hal)
    jo = link_from(admin, "jo", :applicant)
    kill()
    start([])

    admin.send(Server.people.set_disabled(eve_id, true))
    expect not is_accepted(gil) and not is_accepted(ivy)
    expect roles_under_people(signed_in("hal"))
      == ["Admin admin", "eve admin", "hal caseworker", "jo applicant"]
    expect is_accepted(jo)

    admin.send(Server.people.set_disabled(eve_id, false))
    expect not is_accepted(gil)
    expect joined("ivy").send(Server.account.my_name()) == "ivy"
  })
}

test "a demotion withdraws someone's invitations, and a promotion doesn't" with scenarios {
  play(() => {
    ((eve, eve_id), (cara, cara_id)) = (invited("eve", :admin), invited("cara", :caseworker))
    (gil, ivy) = (link_from(eve, "gil", :admin), link_from(cara, "ivy", :applicant))
    admin = signed_in("admin")
    admin.send(Server.people.set_role(eve_id, :caseworker))
    admin.send(Server.people.set_role(cara_id, :admin))
    expect not is_accepted(gil) and is_accepted(ivy)

    expect is_accepted(link_from(admin, "gil", :caseworker))
    expect roles_under_people(admin)
      == ["Admin admin", "cara admin", "eve caseworker", "gil caseworker", "ivy applicant"]
  })
}
