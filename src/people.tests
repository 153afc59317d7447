import test_tabs { css }
import server/scenarios { TestClient, anonymous, checkpoint, day, wait }
import ./account { mailed_code, signed_in }
import ./lessons { posted, wrong }
import ./main { play }
import ./people
import ./reset
import ./roles { Role }
import ./today { answers }

// Returns someone whom the admin has invited, and their account's id.
pub fn invited(name: Str, role: Role = :worker) -> (TestClient, Text) {
  (admin, since) = (signed_in("admin"), checkpoint())
  admin.send(Server.people.invite(name, "{name}@example.com", role))
  anonymous().send(Server.reset.set_password(mailed_code(name, since), "a-password"))
  (signed_in(name), id_of(admin, name))
}

fn id_of(staff: TestClient, name: Str) -> Text {
  everyone = staff.send(Server.people.list())
  copy (everyone.first_where(it => it.email == "{name}@example.com") else panic("not listed")).id
}

test "an admin invites someone as an officer, demotes them, and disables them"
    with scenarios, test_tabs {
  play(() => {
    (office, since) = (signed_in("admin").open_tab("/account"), checkpoint())
    office.click("People")
    office.click("Invite someone")
    office.type("Their name", "ann")
    office.type("Their email", "ann@example.com")
    office.type("Their role", "officer")
    office.click("Invite")
    office.click("Done")
    anonymous().send(Server.reset.set_password(mailed_code("ann", since), "a-password"))

    ann = signed_in("ann")
    expect ann.send(Server.people.list()).size == 2
    office.click("Change ann@example.com")
    office.click("Make worker")
    expect ann.send(Server.people.list()) fails e and e.kind is :forbidden
    office.click("Change ann@example.com")
    office.click("Disable")
    expect ann.send(Server.people.list()) fails e and e.kind is :signed_out
  })
}

test "an officer can't give a role, or change their equals or an admin" with scenarios {
  play(() => {
    ((ann, _), _) = (invited("ann", :officer), invited("bo", :officer))
    inviting = Server.people.invite("cy", "cy@example.com", :officer)
    expect ann.send(inviting) fails e and e.kind is :forbidden
    for person in ann.send(Server.people.list()) {
      expect ann.send(Server.people.set_disabled(person.id, true)) fails e and e.kind is :forbidden
    }
  })
}

test "an admin can disable another, even the first, but not themselves" with scenarios {
  play(() => {
    ((ann, ann_id), first) = (invited("ann", :admin), signed_in("admin"))
    ann.send(Server.people.set_disabled(id_of(ann, "admin"), true))
    expect first.send(Server.people.list()) fails e and e.kind is :signed_out
    expect ann.send(Server.people.set_disabled(ann_id, true)) fails e and e.kind is :forbidden
  })
}

test "an officer sees the last day on which each person answered" with scenarios, test_tabs {
  play(() => {
    ((ann, _), (bo, _), (olga, _)) = (invited("ann"), invited("bo"), invited("olga", :officer))
    rock = posted(olga, "Rock")
    answers(ann, rock, wrong)
    answers(bo, rock, wrong)
    wait(day)
    answers(ann, rock, wrong)
    olga.send(Server.people.invite("cy", "cy@example.com", :worker))

    tab = olga.open_tab("/people")
    expect tab.texts(css(".cell-lines > span")) == ["Admin", "ann", "bo", "cy", "olga"]
    expect tab.texts(css("tbody td:nth-child(3)"))
      == ["Never", "Mar 2, 2027", "Mar 1, 2027", "Never", "Never"]
    expect tab.texts(css("tbody .badge")) == ["Invited"] and tab.count(css("tbody button")) == 3
    tab.click("Change cy@example.com")
    tab.click("Cancel the invitation")
    expect not tab.is_visible("cy")
  })
}
