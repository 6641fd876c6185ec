import test_tabs { open_tab }
import server/scenarios { TestClient, anonymous, checkpoint }
import ./account { mailed_code, signed_in }
import ./main { play }
import ./people
import ./reset

// Returns a judge whom the chair has invited, and their account's id.
pub fn invited(name: Str) -> (TestClient, Text) {
  (chair, since) = (signed_in("chair"), checkpoint())
  chair.send(Server.people.invite(name, "{name}@example.com"))
  anonymous().send(Server.reset.set_password(mailed_code(name, since), "a-password"))
  (signed_in(name), id_of(chair, name))
}

pub fn id_of(chair: TestClient, name: Str) -> Text {
  everyone = chair.send(Server.people.list())
  copy (everyone.first_where(it => it.email == "{name}@example.com") else panic("not listed")).id
}

test "the chair invites someone, promotes and demotes them, and disables them"
    with scenarios, test_tabs {
  play(() => {
    (office, since) = (signed_in("chair").open_tab("/account"), checkpoint())
    office.click("People")
    office.type("Their name", "ann")
    office.type("Their email", "ann@example.com")
    office.click("Invite")
    anonymous().send(Server.reset.set_password(mailed_code("ann", since), "a-password"))

    ann = signed_in("ann")
    office.click("More for ann@example.com")
    office.click("Make chair")
    expect ann.send(Server.people.list()).size == 2
    office.click("More for ann@example.com")
    office.click("Remove as chair")
    expect ann.send(Server.people.list()) fails e and e.kind is :forbidden
    office.click("More for ann@example.com")
    office.click("Disable account")
    office.click("Disable")
    expect ann.send(Server.people.list()) fails e and e.kind is :signed_out
  })
}

test "a member can't invite anyone, give a role or disable an account" with scenarios {
  play(() => {
    ((ann, ann_id), (_, bo_id)) = (invited("ann"), invited("bo"))
    expect ann.send(Server.people.invite("cy", "cy@example.com")) fails e and e.kind is :forbidden
    expect ann.send(Server.people.set_role(ann_id, :chair)) fails e and e.kind is :forbidden
    expect ann.send(Server.people.set_disabled(bo_id, true)) fails e and e.kind is :forbidden
  })
}

test "a chair can disable another, even the first, but not themselves" with scenarios {
  play(() => {
    ((ann, ann_id), first) = (invited("ann"), signed_in("chair"))
    first.send(Server.people.set_role(ann_id, :chair))
    ann.send(Server.people.set_disabled(id_of(ann, "chair"), true))
    expect first.send(Server.people.list()) fails e and e.kind is :signed_out
    expect ann.send(Server.people.set_disabled(ann_id, true)) fails e and e.kind is :forbidden
  })
}
