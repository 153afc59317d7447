import test_tabs { css }
import server/scenarios { day, wait }
import ./account { joined, signed_in }
import ./lessons { posted, right, withdraws }
import ./main { play }
import ./today { answers }

test "each person who answered a withdrawn lesson is told, until they acknowledge it"
    with scenarios, test_tabs {
  play(() => {
    (officer, ann, bo, cy) = (signed_in("admin"), joined("ann"), joined("bo"), joined("cy"))
    (rock, gas) = (posted(officer, "Rock"), posted(officer, "Gas"))
    answers(ann, rock, right)
    answers(ann, gas, right)
    answers(bo, rock, right)
    withdraws(officer, rock)

    tab = ann.open_tab("/today")
    expect tab.texts(css(".notice :is(h2, p)")) == [
      "Don't rely on “Rock”",
      "The safety officers have withdrawn it: The procedure has changed.",
    ]
    tab.click("Got it")
    expect tab.count(css(".notice")) == 0
    expect bo.send(Server.withdrawals.unread()).size == 1
    expect cy.send(Server.withdrawals.unread()).is_empty()
  })
}

test "a withdrawal can't be acknowledged before it happens" with scenarios {
  play(() => {
    rock = posted(signed_in("admin"), "Rock")
    expect joined("ann").send(Server.withdrawals.acknowledge(rock)) fails e and e.kind is :invalid
  })
}

test "a lesson that came back has a notice too, and each notice is acknowledged by itself"
    with scenarios {
  play(() => {
    (officer, ann) = (signed_in("admin"), joined("ann"))
    ids = ["Rock", "Gas"].map(title => posted(officer, title))
    for _ in 0..2 {
      for id in ids { answers(ann, id, right) }
      wait(day * 2)
    }

    for id in ids { withdraws(officer, id) }
    ann.send(Server.withdrawals.acknowledge(ids[0]))
    expect ann.send(Server.withdrawals.unread()).map(it => copy it.id) == [ids[1]]
  })
}
