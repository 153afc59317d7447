import test_tabs { css }
import server/scenarios
import ./account { joined, signed_in }
import ./lessons { posted, right, withdraws }
import ./main { play }
import ./today { answer_by_form }

test "a worker raises a concern, and an officer closes it" with scenarios, test_tabs {
  play(() => {
    (officer, ann) = (signed_in("admin"), joined("ann"))
    (rock, gas) = (posted(officer, "Rock"), posted(officer, "Gas"))
    joined("bo").send(Server.concerns.raise(gas, "Too vague."))
    phone = ann.open_tab("/today/{rock}")
    answer_by_form(phone, right)
    phone.click("Something wrong with this lesson?")
    phone.type("What seems wrong or unclear?", "We use mesh now.")
    phone.click("Send")
    expect phone.is_visible("The safety officers have your note: “We use mesh now.”")

    office = officer.open_tab("/overview")
    expect office.texts(css(".concerns small"))
      == ["bo, Mar 1, about Gas", "ann, Mar 1, about Rock"]
    office.visit("/lessons/{rock}")
    expect office.texts(css(".concerns p")) == ["“We use mesh now.”"]
    office.click("Close ann's note about Rock")
    expect not office.is_visible("Notes from the crew")
    phone.visit("/library/{rock}")
    expect phone.is_visible("Something wrong with this lesson?")
  })
}

test "a concern is its author's and the officers' alone, and each has one to a lesson"
    with scenarios {
  play(() => {
    (officer, ann, bo) = (signed_in("admin"), joined("ann"), joined("bo"))
    rock = posted(officer, "Rock")
    ann.send(Server.concerns.raise(rock, "Too vague."))
    expect ann.send(Server.concerns.raise(rock, "And long.")) fails e
      and e.message.contains("already")
    expect bo.send(Server.concerns.mine(rock)) is none
    expect bo.send(Server.concerns.open()) fails e and e.kind is :forbidden

    withdraws(officer, rock)
    expect officer.send(Server.concerns.open()).is_empty()
    expect bo.send(Server.concerns.raise(rock, "Wrong.")) fails e
      and e.message.contains("withdrawn")
  })
}

test "an old screen can't close a newer concern unread" with scenarios {
  play(() => {
    (officer, ann) = (signed_in("admin"), joined("ann"))
    rock = posted(officer, "Rock")
    ann.send(Server.concerns.raise(rock, "Too vague."))
    seen = copy officer.send(Server.concerns.open())[0]
    closing = Server.concerns.close(rock, seen.user_id, Seen.of(seen.text))
    expect ann.send(closing) fails e and e.kind is :forbidden
    officer.send(closing)
    ann.send(Server.concerns.raise(rock, "It's dangerous."))
    expect officer.send(closing) fails e and e.code == "changed_elsewhere"
  })
}
