import test_tabs { css }
import server/scenarios { TestClient, anonymous, checkpoint }
import ./account { mailed_code, signed_in }
import ./main { play }
import ./people
import ./reset
import ../share/roles { Role }

// Returns someone whom the admin has invited, and their account's id.
pub fn invited(
  name: Str,
  role: Role = :checker,
  language_ids: List<Text> = [],
) -> (TestClient, Text) {
  (admin, since) = (signed_in("admin"), checkpoint())
  admin.send(Server.people.invite(name, "{name}@example.com", Job { role, language_ids }))
  anonymous().send(Server.reset.set_password(mailed_code(name, since), "a-password"))
  (signed_in(name), id_of(admin, name))
}

pub fn id_of(staff: TestClient, name: Str) -> Text {
  everyone = staff.send(Server.people.list())
  copy (everyone.first_where(it => it.email == "{name}@example.com") else panic("not listed")).id
}

test "an admin invites someone as an editor, demotes them, and disables them"
    with scenarios, test_tabs {
  play(() => {
    (office, since) = (signed_in("admin").open_tab("/account"), checkpoint())
    office.click("People")
    office.click("Invite someone")
    office.type("Their name", "ann")
    office.type("Their email", "ann@example.com")
    office.type("Their role", "editor")
    office.click("Send invitation")
    anonymous().send(Server.reset.set_password(mailed_code("ann", since), "a-password"))

    ann = signed_in("ann")
    expect ann.send(Server.people.list()).size == 2
    office.click("Change ann")
    office.click("Role and languages")
    office.type("Their role", "checker")
    office.click("Save")
    expect ann.send(Server.people.list()) fails e and e.kind is :forbidden
    office.click("Change ann")
    office.click("Disable account")
    expect ann.send(Server.people.list()) fails e and e.kind is :signed_out
  })
}

test "an editor can't invite an editor, or change their equals or an admin" with scenarios {
  play(() => {
    ((ann, _), _) = (invited("ann", :editor), invited("bo", :editor))
    inviting = Server.people.invite("cy", "cy@example.com", Job { role: :editor, language_ids: [] })
    expect ann.send(inviting) fails e and e.kind is :forbidden
    for person in ann.send(Server.people.list()) {
      expect ann.send(Server.people.set_disabled(person.id, true)) fails e and e.kind is :forbidden
    }
  })
}

test "an admin can disable another, even the first, but not themselves" with scenarios {
  play(() => {
    ((ann, ann_id), first) = (invited("ann", :admin), signed_in("admin"))
    ann.send(Server.people.set_disabled(id_of(ann, "admin"), true))
    expect first.send(Server.people.list()) fails e and e.kind is :signed_out
    expect ann.send(Server.people.set_disabled(ann_id, true)) fails e and e.kind is :forbidden
  })
}

// Gives someone another role, and leaves their languages alone.
pub fn change_role(staff: TestClient, name: Str, role: Role) {
  person =
    staff.send(Server.people.list()).first_where(it => it.name == name) else panic("not listed")
  _ = staff.send(Server.people.change_job(person.id, Edit.of(person.job, Job {
    ..person.job,
    role,
  })))
}

test "an editor chooses a checker's languages, but can't change their role"
    with scenarios, test_tabs {
  play(() => {
    (ann, _) = invited("ann", :editor)
    ids = ["Somali", "Borana", "Turkana"].map(name => ann.send(Server.languages.add(name)))
    _ = invited("bo", :checker, [ids[0]])
    tab = ann.open_tab("/people")
    tab.click("Change bo")
    tab.click("Role and languages")
    expect tab.is_disabled("Their role")
    tab.click("Borana")
    tab.click("Save")
    expect tab.is_visible(css("td", text: "Borana, Somali"))
    expect change_role(ann, "bo", :translator) fails e and e.message == "Only an admin can do that."
    expect change_role(ann, "ann", :admin) fails e and e.kind is :forbidden
  })
}

test "someone whose invitation is withdrawn can't get in until they're invited again"
    with scenarios, test_tabs {
  play(() => {
    (admin, since) = (signed_in("admin"), checkpoint())
    job = Job { role: :checker, language_ids: [] }
    admin.send(Server.people.invite("Cara", "cara@example.com", job))
    code = mailed_code("cara", since)
    tab = admin.open_tab("/people")
    tab.click("Change Cara")
    tab.click("Withdraw invitation")
    expect tab.texts(css("tbody strong")) == ["Admin"]
    expect anonymous().send(Server.reset.set_password(code, "a-password")) fails _
    joining = Server.account.join("Cara", "cara@example.com", "a-password", none)
    expect anonymous().send(joining) fails e
      and e.kind is :forbidden
      and e.message == "You need an invitation to join."

    (cara, _) = invited("cara", :checker)
    expect cara.send(Server.account.signed_in_as()).role is :checker
  })
}
