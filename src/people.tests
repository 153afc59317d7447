import test_tabs { css }
import server/scenarios { anonymous, checkpoint, day, wait }
import ./helpers {
  answers, area_ids_of, id_of, invited, mailed_code, moves, pick_area, posted, removes, renames,
  signed_in, three_areas, worker_in, wrong,
}
import ./main { play }
import ./reset

test "an admin invites someone as an officer, demotes them, and disables them"
    with scenarios, test_tabs {
  play(() => {
    (office, since) = (signed_in("admin").open_tab("/account"), checkpoint())
    office.click("People")
    office.click("Invite someone")
    office.type("Their name", "ann")
    office.type("Their email", "ann@example.com")
    office.type("Their role", "officer")
    office.click("Invite")
    office.click("Done")
    anonymous().send(Server.reset.set_password(mailed_code("ann", since), "a-password"))

    ann = signed_in("ann")
    expect ann.send(Server.people.list()).size == 2
    office.click("Change ann@example.com")
    office.click("Make worker")
    expect ann.send(Server.people.list()) fails e and e.kind is :forbidden
    office.click("Change ann@example.com")
    office.click("Disable")
    expect ann.send(Server.people.list()) fails e and e.kind is :signed_out
  })
}

test "an officer can't give a role, or change their equals or an admin" with scenarios {
  play(() => {
    ((ann, _), _) = (invited("ann", :officer), invited("bo", :officer))
    inviting = Server.people.invite("cy", "cy@example.com", :officer, [])
    expect ann.send(inviting) fails e and e.kind is :forbidden
    for person in ann.send(Server.people.list()) {
      expect ann.send(Server.people.set_disabled(person.id, true)) fails e and e.kind is :forbidden
    }
  })
}

test "an admin can disable another, even the first, but not themselves" with scenarios {
  play(() => {
    ((ann, ann_id), first) = (invited("ann", :admin), signed_in("admin"))
    ann.send(Server.people.set_disabled(id_of(ann, "admin"), true))
    expect first.send(Server.people.list()) fails e and e.kind is :signed_out
    expect ann.send(Server.people.set_disabled(ann_id, true)) fails e and e.kind is :forbidden
  })
}

test "an officer sees the last day on which each person answered" with scenarios, test_tabs {
  play(() => {
    ((ann, _), (bo, _), (olga, _)) = (invited("ann"), invited("bo"), invited("olga", :officer))
    rock = posted(olga, "Rock")
    answers(ann, rock, wrong)
    answers(bo, rock, wrong)
    wait(day)
    answers(ann, rock, wrong)
    olga.send(Server.people.invite("cy", "cy@example.com", :worker, []))

    tab = olga.open_tab("/people")
    expect tab.texts(css(".cell-lines > span")) == ["Admin", "ann", "bo", "cy", "olga"]
    expect tab.texts(css("tbody td:nth-child(3)"))
      == ["Never", "Mar 2, 2027", "Mar 1, 2027", "Never", "Never"]
    expect tab.texts(css("tbody .badge")) == ["Invited"]
    for name in ["admin", "ann", "bo", "cy", "olga"] {
      tab.click("Change {name}@example.com")
      expect tab.is_visible("Disable") == (name != "admin" and name != "olga")
      tab.press("escape")
    }

    tab.click("Change cy@example.com")
    tab.click("Cancel the invitation")
    expect not tab.is_visible("cy")
  })
}

// ## Work areas

test "an officer sets areas on an invitation or later, and filters by one"
    with scenarios, test_tabs {
  play(() => {
    officer = signed_in("admin")
    (_, plant, _) = three_areas(officer)
    _ = worker_in("cy", [plant])
    tab = officer.open_tab("/people")
    tab.click("Invite someone")
    expect tab.is_visible("Someone with no area gets every lesson.")
    for area_name in ["Pit", "Plant"] { pick_area(tab, area_name) }
    for name in ["ann", "bo"] {
      tab.type("Their name", name)
      tab.type("Their email", "{name}@example.com")
      tab.click("Invite")
    }

    tab.click("Done")
    expect tab.texts(css("tbody td:nth-child(4)")) == ["No area", "Pit, Plant", "No area", "Plant"]

    tab.click("Change bo@example.com")
    tab.click("Set work areas")
    expect tab.is_visible("Someone with no area gets every lesson.")
    pick_area(tab, "Pit")
    tab.click("Save")
    expect tab.texts(css("tbody td:nth-child(4)")) == ["No area", "Pit, Plant", "Pit", "Plant"]

    (filter, names) = each(("Pit", "ann, bo"), ("Plant", "ann, cy"))
    tab.click(css("button", text: "Areas"))
    tab.click(filter)
    expect tab.texts(css(".cell-lines > span")).join(", ") == names
  })
}

test "an officer can set anyone's areas, and a worker nobody's" with scenarios {
  play(() => {
    ((olga, _), (ann, ann_id)) = (invited("olga", :officer), invited("ann"))
    (pit, plant, _) = three_areas(olga)
    olga.send(Server.people.invite("bo", "bo@example.com", :worker, []))
    moving = Server.people.set_areas(ann_id, Edit.of(List<Text>(), [plant]))
    expect ann.send(moving) fails e and e.kind is :forbidden
    olga.send(Server.people.set_disabled(ann_id, true))
    for name in ["admin", "olga", "ann", "bo"] {
      moves(olga, name, [pit])
      expect area_ids_of(olga, name) == [pit]
    }

    expect olga.send(moving) fails e and e.code == "changed_elsewhere"
  })
}

test "a worker sees their own areas" with scenarios, test_tabs {
  play(() => {
    officer = signed_in("admin")
    (pit, plant, office) = three_areas(officer)
    (tab, _) = (worker_in("ann", []).open_tab("/account"), worker_in("bo", [office]))
    expect tab.texts(css(".own-areas p")) == ["You have no area, so you get every lesson."]
    moves(officer, "ann", [pit, plant])
    renames(officer, pit, "Pit", "Open pit")
    wait(5s)
    expect tab.texts(css(".own-areas p")) == ["Open pit, Plant"]
  })
}

test "someone who is only invited holds their areas until the invitation is replaced or canceled"
    with scenarios {
  play(() => {
    officer = signed_in("admin")
    (pit, plant, office) = three_areas(officer)
    officer.send(Server.people.invite("flo", "flo@example.com", :worker, [pit, plant]))
    expect removes(officer, pit, "Pit") fails e and e.message.contains("1 person")
    officer.send(Server.people.invite("flo", "flo@example.com", :worker, [plant]))
    removes(officer, pit, "Pit")
    flo_id = id_of(officer, "flo")
    officer.send(Server.people.cancel_invitation(flo_id))
    removes(officer, plant, "Plant")

    // Nobody could take her out of it again.
    expect officer.send(Server.people.set_areas(flo_id, Edit.of(List<Text>(), [office]))) fails e
      and e.kind is :not_found
  })
}
