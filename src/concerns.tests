import calls { Edit }
import test_tabs { css }
import server/scenarios
import ./account
import ./helpers {
  answer_by_form, invited, joined, posted, right, send_note_by_form, signed_in, withdraws,
}
import ./main { play }
import ./people

test "a worker raises a concern, and an officer closes it" with scenarios, test_tabs {
  play(() => {
    (officer, ann) = (signed_in("admin"), joined("ann"))
    (rock, gas) = (posted(officer, "Rock"), posted(officer, "Gas"))
    joined("bo").send(Server.concerns.raise(gas, "Too vague."))
    phone = ann.open_tab("/today/{rock}")
    answer_by_form(phone, right)
    send_note_by_form(phone, "We use mesh now.")
    expect phone.is_visible("The safety officers have your note: “We use mesh now.”")

    office = officer.open_tab("/overview")
    expect office.texts(css(".concerns small"))
      == ["bo, bo@example.com, Mar 1, about Gas", "ann, ann@example.com, Mar 1, about Rock"]
    office.visit("/lessons/{rock}")
    expect office.texts(css(".concerns p")) == ["“We use mesh now.”"]
    office.click("Close ann's note about Rock, from ann@example.com")
    expect not office.is_visible("Notes from the crew")
    phone.visit("/library/{rock}")
    expect phone.is_visible("Something wrong with this lesson?")
  })
}

test "a concern is its author's and the officers' alone, and each has one to a lesson"
    with scenarios {
  play(() => {
    (officer, ann, bo) = (signed_in("admin"), joined("ann"), joined("bo"))
    rock = posted(officer, "Rock")
    ann.send(Server.concerns.raise(rock, "Too vague."))
    expect ann.send(Server.concerns.raise(rock, "And long.")) fails e
      and e.message.contains("already")
    expect bo.send(Server.concerns.mine(rock)) is none
    expect bo.send(Server.concerns.open()) fails e and e.kind is :forbidden

    withdraws(officer, rock)
    expect officer.send(Server.concerns.open()).is_empty()
    expect bo.send(Server.concerns.raise(rock, "Wrong.")) fails e
      and e.message.contains("withdrawn")
  })
}

test "an old screen can't close a newer concern unread" with scenarios {
  play(() => {
    (officer, ann) = (signed_in("admin"), joined("ann"))
    rock = posted(officer, "Rock")
    ann.send(Server.concerns.raise(rock, "Too vague."))
    seen = copy officer.send(Server.concerns.open())[0]
    closing = Server.concerns.close(rock, seen.user_id, Seen.of(seen.text))
    expect ann.send(closing) fails e and e.kind is :forbidden
    officer.send(closing)
    ann.send(Server.concerns.raise(rock, "It's dangerous."))
    expect officer.send(closing) fails e and e.code == "changed_elsewhere"
  })
}

test "a note shows its sender's address, whatever name they take" with scenarios, test_tabs {
  play(() => {
    (officer, ann, (bo, bo_id)) = (signed_in("admin"), joined("ann"), invited("bo"))
    rock = posted(officer, "Rock")
    _ = bo.send(Server.account.rename(Edit.of("bo", "Ann")))
    phone = bo.open_tab("/library/{rock}")
    phone.click("Something wrong with this lesson?")
    expect phone.has_text(css("dialog"), "They'll see your name and email address with it.")
    phone.click("Cancel")
    send_note_by_form(phone, "We use mesh now.")
    phone.close()
    if each(false, true) { officer.send(Server.people.set_disabled(bo_id, true)) }

    for address in ["/overview", "/lessons/{rock}"] {
      expect officer.open_tab(address).texts(css(".concerns small"))
        == ["Ann, bo@example.com, Mar 1, about Rock"]
    }

    for address in ["/overview", "/lessons/{rock}", "/library/{rock}", "/today/{rock}"] {
      shown = ann.open_tab(address).screen()
      expect not shown.contains("mesh") and not shown.contains("bo@")
    }
  })
}

test "a note's sender can't be removed by inviting them again and taking that back" with scenarios {
  play(() => {
    (officer, (bo, bo_id)) = (signed_in("admin"), invited("bo"))
    bo.send(Server.concerns.raise(posted(officer, "Rock"), "Too vague."))
    if each(false, true) { officer.send(Server.people.set_disabled(bo_id, true)) }
    expect officer.send(Server.people.invite("bo", "bo@example.com", :worker, [])) fails _
    expect officer.send(Server.people.cancel_invitation(bo_id)) fails _
    expect officer.send(Server.concerns.open()).map(it => copy it.email) == ["bo@example.com"]
  })
}
