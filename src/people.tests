import test_tabs { open_tab }
import server/scenarios { TestClient, anonymous, checkpoint, wait }
import ./account { mailed_code, signed_in }
import ./hales { enter_four, record_hales }
import ./inbox { mails_to }
import ./main { play }
import ./people
import ./reset
import ./roles { Role }

// Returns someone whom the historian has invited, and their account's id.
pub fn invited(name: Str, role: Role = :member, person: Int? = none) -> (TestClient, Text) {
  (historian, since) = (signed_in("historian"), checkpoint())
  historian.send(Server.people.invite("{name}@example.com", person))
  anonymous().send(Server.reset.set_password(mailed_code(name, since), "a-password"))
  id = id_of(historian, name)
  if role is :historian { historian.send(Server.people.set_role(id, role)) }
  (signed_in(name), id)
}

pub fn id_of(staff: TestClient, name: Str) -> Text { copy account_of(staff, name).id }

// Their number in the tree.
pub fn person_of(name: Str) -> Int {
  account_of(signed_in("historian"), name).person else panic("they have no place")
}

fn account_of(staff: TestClient, name: Str) -> Account {
  staff.send(Server.people.list()).first_where(it => it.email == "{name}@example.com")
    else panic("they aren't listed")
}

test "the historian invites a helper, promotes and demotes them, and disables them"
    with scenarios, test_tabs {
  play(() => {
    (office, since) = (signed_in("historian").open_tab("/people"), checkpoint())
    office.click("Invite a relative")
    office.type("Their email", "ann@example.com")
    office.click("Invite")
    anonymous().send(Server.reset.set_password(mailed_code("ann", since), "a-password"))

    ann = signed_in("ann")
    office.click("Actions for ann@example.com")
    office.click("Make a historian")
    office.click("Yes, make them one")
    expect ann.send(Server.people.list()).size == 2
    office.click("Actions for ann@example.com")
    office.click("Remove as historian")
    expect ann.send(Server.people.list()) fails e and e.kind is :forbidden
    office.click("Actions for ann@example.com")
    office.click("Disable the account")
    expect ann.send(Server.people.list()) fails e and e.kind is :signed_out
  })
}

test "a historian can disable another, even the first, but not herself" with scenarios {
  play(() => {
    ((ann, ann_id), first) = (invited("ann", :historian), signed_in("historian"))
    ann.send(Server.people.set_disabled(id_of(ann, "historian"), true))
    expect first.send(Server.people.list()) fails e and e.kind is :signed_out
    expect ann.send(Server.people.set_disabled(ann_id, true)) fails e and e.kind is :forbidden
  })
}

test "only a historian invites, and withdrawing an invitation frees its place" with scenarios {
  play(() => {
    (historian, (ann, _)) = (record_hales(), invited("ann", person: 5))
    inviting_bo = Server.people.invite("bo@example.com", 6)
    expect ann.send(inviting_bo) fails e and e.kind is :forbidden

    historian.send(Server.people.invite("mistyped@example.com", 6))
    expect historian.send(inviting_bo) fails e and e.message == "Bo already has an account."
    historian.send(Server.people.withdraw(id_of(historian, "mistyped")))
    historian.send(inviting_bo)
  })
}

test "withdrawing Ed's invitation ends his link, and mails the family but not him" with scenarios {
  play(() => {
    (historian, before_inviting) = (enter_four().historian, checkpoint())
    historian.send(Server.people.invite("ed@example.com", 9))
    code = mailed_code("ed", before_inviting)
    wait(1h)
    since = checkpoint()
    historian.send(Server.people.withdraw(id_of(historian, "ed")))
    wait(2h)
    expect mails_to("ed", since).is_empty()
    expect mails_to("ann", since) is [mail] and mail.contains("Took back Ed's place")
    expect anonymous().send(Server.reset.set_password(code, "a-password")) fails e
      and e.message == "This link has been used or has expired."
  })
}
