import test_tabs { open_tab }
import server/scenarios { TestClient, anonymous, checkpoint }
import ./account { joined, mailed_code, signed_in }
import ./main { play }
import ./overview { rows }
import ./people
import ./reset
import ./roles { Role }

// Returns someone whom the admin has invited, and their account's id.
pub fn invited(name: Str, role: Role = :customer) -> (TestClient, Text) {
  (admin, since) = (signed_in("admin"), checkpoint())
  admin.send(Server.people.invite(name, "{name}@example.com", role))
  anonymous().send(Server.reset.set_password(mailed_code(name, since), "a-password"))
  (signed_in(name), id_of(admin, name))
}

pub fn clerk(name: Str) -> TestClient { invited(name, :clerk).0 }

pub fn id_of(staff: TestClient, name: Str) -> Text {
  everyone = staff.send(Server.people.list())
  copy (everyone.first_where(it => it.email == "{name}@example.com") else panic("not listed")).id
}

test "an admin invites someone as a clerk, demotes them, and disables them"
    with scenarios, test_tabs {
  play(() => {
    (office, since) = (signed_in("admin").open_tab("/account"), checkpoint())
    office.click("People")
    office.type("Their name", "ann")
    office.type("Their email", "ann@example.com")
    office.type("Their role", "clerk")
    office.click("Invite")
    anonymous().send(Server.reset.set_password(mailed_code("ann", since), "a-password"))

    ann = signed_in("ann")
    expect ann.send(Server.people.list()).size == 2
    office.click("Actions for ann@example.com")
    office.click("Make customer")
    expect ann.send(Server.people.list()) fails e and e.kind is :forbidden
    office.click("Actions for ann@example.com")
    office.click("Disable")
    expect rows(office)
      == ["Admin admin@example.com admin", "ann ann@example.com customer, disabled"]
    expect ann.send(Server.people.list()) fails e and e.kind is :signed_out
  })
}

test "a clerk can't give a role, or change their equals or an admin" with scenarios {
  play(() => {
    ((ann, _), _) = (invited("ann", :clerk), invited("bo", :clerk))
    inviting = Server.people.invite("cy", "cy@example.com", :clerk)
    expect ann.send(inviting) fails e and e.kind is :forbidden
    for person in ann.send(Server.people.list()) {
      expect ann.send(Server.people.set_disabled(person.id, true)) fails e and e.kind is :forbidden
    }
  })
}

test "an admin can disable another, even the first, but not themselves" with scenarios {
  play(() => {
    ((ann, ann_id), first) = (invited("ann", :admin), signed_in("admin"))
    ann.send(Server.people.set_disabled(id_of(ann, "admin"), true))
    expect first.send(Server.people.list()) fails e and e.kind is :signed_out
    expect ann.send(Server.people.set_disabled(ann_id, true)) fails e and e.kind is :forbidden
  })
}

test "withdrawing an invitation ends its link, and frees its address without its role"
    with scenarios, test_tabs {
  play(() => {
    (admin, since) = (signed_in("admin"), checkpoint())
    admin.send(Server.people.invite("Ann Lee", "ann@example.com", :clerk))
    (code, office) = (mailed_code("ann", since), admin.open_tab("/people"))
    office.click("Actions for ann@example.com")
    office.click("Withdraw the invitation")
    expect rows(office) == ["Admin admin@example.com admin"]
    expect anonymous().send(Server.reset.set_password(code, "a-password")) fails e
      and e.kind is :invalid

    ann = joined("ann")
    expect ann.send(Server.account.my_name()) == "ann" and not ann.send(Server.account.is_staff())
  })
}

test "a clerk can withdraw a customer's invitation, but not a clerk's or one that was accepted"
    with scenarios {
  play(() => {
    (admin, kim, (ann, ann_id)) = (signed_in("admin"), clerk("kim"), invited("ann"))
    admin.send(Server.people.invite("bo", "bo@example.com", :customer))
    admin.send(Server.people.invite("lee", "lee@example.com", :clerk))
    (bo_id, lee_id) = (id_of(kim, "bo"), id_of(kim, "lee"))
    expect ann.send(Server.people.withdraw(bo_id)) fails e and e.kind is :forbidden
    expect kim.send(Server.people.withdraw(lee_id)) fails e and e.kind is :forbidden
    expect kim.send(Server.people.withdraw(ann_id)) fails e and e.code == "in_use"

    kim.send(Server.people.withdraw(bo_id))
    expect kim.send(Server.people.withdraw(bo_id)) fails e and e.kind is :not_found
    names = kim.send(Server.people.list()).map(person => copy person.name)
    expect names.sorted() == ["Admin", "ann", "kim", "lee"]
  })
}
