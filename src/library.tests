import test_tabs { css }
import server/scenarios { day, wait }
import ./account { joined, signed_in }
import ./lessons { posted, right, wrong }
import ./main { play }
import ./today { answers }

test "the library has every lesson, with the reader's own results" with scenarios, test_tabs {
  play(() => {
    (ann, bo, officer) = (joined("ann"), joined("bo"), signed_in("admin"))
    ids = ["Rock", "Gas", "Dust", "Fans", "Ladders", "Water"].map(title => posted(officer, title))
    answers(ann, ids[0], wrong)
    answers(ann, ids[1], right)
    answers(bo, ids[3], wrong)
    wait(day * 2)
    answers(ann, ids[1], right)
    answers(ann, ids[2], right)

    tab = ann.open_tab("/library")
    expect tab.texts(css(".stats dd")) == ["2", "1", "3"]
    expect tab.texts(css("main li a")) == ["Water", "Ladders", "Fans", "Dust", "Gas", "Rock"]
    expect tab.texts(css("main li small"))[2..]
      == ["Not answered yet", "Comes back in 2 days", "Comes back in 4 days", "Due now"]
    expect tab.texts(css("main li > .badge")) == ["Right", "Right", "Missed"]

    tab.type("Search", "about gas")
    expect tab.texts(css("main li a")) == ["Gas"]
    tab.type("Search", "dragons")
    expect tab.is_visible("No lesson mentions that.")
  })
}

test "a lesson shows the reader's own answers to it, and not its question"
    with scenarios, test_tabs {
  play(() => {
    (ann, bo, officer) = (joined("ann"), joined("bo"), signed_in("admin"))
    (rock, gas) = (posted(officer, "Rock"), posted(officer, "Gas"))
    answers(ann, rock, wrong)
    answers(ann, gas, right)
    answers(bo, rock, right)
    wait(day)
    answers(ann, rock, right)

    tab = ann.open_tab("/library/{rock}")
    expect tab.is_visible("All about Rock.") and not tab.screen().contains(right)
    expect tab.texts(css(".history li"))
      == ["Missed on Mar 1, 2027", "Right on Mar 2, 2027", "Comes back in 2 days"]
  })
}

test "an empty library says so" with scenarios, test_tabs {
  play(() => {
    expect joined("ann").open_tab("/library").is_visible("No lessons have been posted yet.")
  })
}
