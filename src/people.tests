import test_tabs { css, open_tab }
import server/scenarios { TestClient, anonymous, checkpoint }
import ./account { is_taken_name, join_as, mailed_code, sign_in_by_form, signed_in }
import ./boards { Board }
import ./main { play }
import ./people
import ./reset
import ./roles { Role }

// Returns someone whom the admin has invited, and their account's id.
pub fn invited(name: Str, role: Role = :member) -> (TestClient, Text) {
  (admin, since) = (signed_in("admin"), checkpoint())
  admin.send(Server.people.invite(name, "{name}@example.com", role))
  anonymous().send(Server.reset.set_password(mailed_code(name, since), "a-password"))
  (signed_in(name), id_of(admin, name))
}

fn id_of(staff: TestClient, name: Str) -> Text {
  everyone = staff.send(Server.people.list())
  copy (everyone.first_where(it => it.email == "{name}@example.com") else panic("not listed")).id
}

test "an admin invites someone as an admin, demotes them, and disables them"
    with scenarios, test_tabs {
  play(() => {
    (office, since) = (signed_in("admin").open_tab("/"), checkpoint())
    office.click("People")
    office.type("Their name", "ann")
    office.type("Their email", "ann@example.com")
    office.type("Their role", "admin")
    office.click("Invite")
    anonymous().send(Server.reset.set_password(mailed_code("ann", since), "a-password"))

    ann = signed_in("ann")
    expect ann.send(Server.people.list()).size == 2
    office.click("Make ann@example.com member")
    expect ann.send(Server.people.list()) fails e and e.kind is :forbidden
    office.click("Disable ann@example.com")
    expect ann.send(Server.people.list()) fails e and e.kind is :signed_out
  })
}

test "a disabled member's posts stay, and she has her reading back once she's enabled"
    with scenarios, test_tabs {
  play(() => {
    board = Board.with_translation()
    (office, anns) = (signed_in("admin").open_tab("/people"), board.ann.open_tab("/"))
    office.click("Disable Ann@example.com")
    expect board.ann.send(Server.account.my_name()) fails e and e.kind is :signed_out
    anns.reload()
    expect anns.is_visible("Sign in")
    bos = board.bo.open_tab(board.path_of("Harbor"))
    expect bos.texts(css(".byline strong, .bubble")) == ["Ann", "Harbor"]

    office.click("Enable Ann@example.com")
    sign_in_by_form(anns, "Ann", "a-password")
    anns.click("Tidewalker")
    expect anns.texts(css(".tally small")) == ["ch. 1–8 + side story 1"]
    anns.click("Harbor")
    expect anns.texts(css(".bubble")) == ["Harbor"]
  })
}

test "an editor can't list people, give a role or disable anyone" with scenarios {
  play(() => {
    ((ann, _), (_, bo_id)) = (invited("ann", :editor), invited("bo"))
    expect ann.send(Server.people.list()) fails e and e.kind is :forbidden
    inviting = Server.people.invite("cy", "cy@example.com", :member)
    expect ann.send(inviting) fails e and e.kind is :forbidden
    expect ann.send(Server.people.set_role(bo_id, :editor)) fails e and e.kind is :forbidden
    expect ann.send(Server.people.set_disabled(bo_id, true)) fails e and e.kind is :forbidden
  })
}

test "an admin can disable another, even the first, but not themselves" with scenarios {
  play(() => {
    ((ann, ann_id), first) = (invited("ann", :admin), signed_in("admin"))
    ann.send(Server.people.set_disabled(id_of(ann, "admin"), true))
    expect first.send(Server.people.list()) fails e and e.kind is :signed_out
    expect ann.send(Server.people.set_disabled(ann_id, true)) fails e and e.kind is :forbidden
  })
}

test "an invitation holds its name until it's withdrawn" with scenarios, test_tabs {
  play(() => {
    admin = signed_in("admin")
    for _ in 0..2 {
      admin.send(Server.people.invite("Di", "di@example.com", :member))
    }

    expect join_as("di", "bo") fails e and is_taken_name(e)
    office = admin.open_tab("/people")
    office.type("Their name", "di")
    office.type("Their email", "cy@example.com")
    office.click("Invite")
    expect office.texts(css(".field-error")) == ["That name is taken. Choose another."]
    expect admin.send(Server.people.list()).size == 2

    admin.send(Server.people.withdraw(id_of(admin, "di")))
    if each(true, false) { join_as("di", "cy") } else { office.click("Invite") }
    expect admin.send(Server.people.list()).map(it => it.name).sorted() == ["Admin", "di"]
  })
}
