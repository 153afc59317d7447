import calls { Edit }
import server/access_test { Customer }
import server/scenarios { Reply, TestClient, anonymous, day, wait }
import server/two_worlds
import ./concerns
import ./helpers {
  also_wrong, answers, crew_answers, invited, joined, new_lesson, posted, posted_for, right,
  signed_in, three_areas, withdraws, worker_in, wrong,
}
import ./lessons { NewLesson }
import ./library
import ./main { play }
import ./people
import ./today
import ./withdrawals

// This fails if a user can see or change what's another's, or use what's only for staff. It finds
// each export by itself, so the list has just what the app is meant to share.
test "each route keeps users apart" with scenarios {
  set_time_limit(5m)
  access_test.run(play_with_a_lesson, set_up_users, [
    :shared("/_calls/reset/*"),
    :shared("/_calls/library/*"),
    :shared("/_calls/today/*"),
    :shared("/_calls/withdrawals/*"),
  ])
}

// ## Secrets
// The test above lets a `:shared` route send anything. Each of these plays a scene twice, changing
// only a secret, and fails if any route then sends an outsider something different.

test "a worker can't tell whether another has answered, or how" with scenarios {
  set_time_limit(5m)
  choice = each(right, wrong)
  two_worlds.run(play, worlds => {
    (ann, bo, officer) = (joined("ann"), joined("bo"), signed_in("admin"))
    (rock, gas) = (posted(officer, "Rock"), posted(officer, "Gas"))
    _ = worlds.secretly(owner: ann, outsiders: [bo, anonymous()], () => {
      answers(ann, gas, choice)
      ann.post_call(Server.today.answer(rock, choice))
    })

    answers(bo, rock, also_wrong)
    withdraws(officer, gas)
    bo.send(Server.withdrawals.acknowledge(gas))
  })
}

// A scene's own replies are compared too. So calling this on each day covers that day, and not just
// the last.
fn looks_around(worker: TestClient, ids: [Text]) {
  _ = worker.post_call(Server.today.list())
  _ = worker.post_call(Server.library.list())
  _ = worker.post_call(Server.withdrawals.unread())
  for id in ids {
    _ = worker.post_call(Server.today.card(id))
    _ = worker.post_call(Server.library.one(id))
    _ = worker.post_call(Server.concerns.mine(id))
  }
}

// In one world, three workers miss enough for Dust to look faulty and for Gas to be forgotten. Bo
// meets the lessons as new, missed, known, not yet due, held over and withdrawn.
test "a worker can't tell how the rest of the crew did on earlier days" with scenarios {
  set_time_limit(5m)
  two_worlds.run(play, worlds => {
    (bo, officer) = (joined("bo"), signed_in("admin"))
    crew = ["ann", "cy", "di"].map(name => joined(name))
    ids = ["Rock", "Gas", "Dust", "Fans", "Ladders", "Water"].map(title => posted(officer, title))
    (rock, gas, dust, fans) = (ids[0], ids[1], ids[2], ids[3])
    plans: [[(Text, Str)]] = [
      [(rock, wrong), (gas, right), (dust, wrong), (fans, wrong)],
      [(rock, also_wrong), (dust, right)],
      [(rock, right), (gas, wrong)],
      [(gas, also_wrong), (dust, right)],
    ]

    for number, plan in plans {
      _ = worlds.secretly(owner: crew[0], outsiders: [bo], () => {
        for (id, choice) in plan { crew_answers(crew, id, [choice, choice, choice]) }
        crew[0].post_call(Server.today.list())
      })

      looks_around(bo, ids)
      answers(bo, rock, if number < 3 { wrong } else { right })
      if number % 2 == 0 { answers(bo, gas, right) }
      if number == 2 { withdraws(officer, fans) }
      looks_around(bo, ids)
      wait(day)
    }

    bo.send(Server.withdrawals.acknowledge(fans))
  })
}

test "an officer can't tell which of two workers missed a lesson" with scenarios {
  set_time_limit(5m)
  two_worlds.run(play, worlds => {
    (ann, bo, officer) = (joined("ann"), joined("bo"), signed_in("admin"))
    rock = posted(officer, "Rock")
    _ = worlds.secretly_either(
      owner: ann,
      outsiders: [officer],
      () => {
        answers(bo, rock, wrong)
        ann.post_call(Server.today.answer(rock, right))
      },
      () => {
        answers(bo, rock, right)
        ann.post_call(Server.today.answer(rock, wrong))
      },
    )

    withdraws(officer, rock)
    officer.send(Server.withdrawals.acknowledge(rock))
  })
}

// They answer on the same days in both worlds, since an officer may see who took part.
test "an officer can't tell which of two workers forgot a lesson on an earlier day" with scenarios {
  set_time_limit(5m)
  two_worlds.run(play, worlds => {
    (ann, bo, officer) = (joined("ann"), joined("bo"), signed_in("admin"))
    (rock, gas) = (posted(officer, "Rock"), posted(officer, "Gas"))
    crew_answers([copy ann, copy bo], rock, [right, right])
    wait(day * 2)
    _ = worlds.secretly_either(
      owner: ann,
      outsiders: [officer],
      () => {
        answers(bo, rock, wrong)
        ann.post_call(Server.today.answer(rock, right))
      },
      () => {
        answers(bo, rock, right)
        ann.post_call(Server.today.answer(rock, wrong))
      },
    )

    withdraws(officer, gas)
    officer.send(Server.withdrawals.acknowledge(gas))
    wait(day * 2)  // Rock is now overdue for one of them, and not yet due for the other.
  })
}

// Rock with the same three answers, of which `wrong` is now the right one.
fn swapped_lesson() -> NewLesson {
  var swapped = new_lesson("Rock")
  swapped.question.right = wrong
  swapped.question.wrong = [also_wrong, right]
  swapped.question.explanation = "There's no hurry."
  swapped
}

test "a worker can't tell which answer is right without giving one" with scenarios {
  set_time_limit(5m)
  two_worlds.run(
    play,
    worlds => {
      (ann, officer) = (joined("ann"), signed_in("admin"))
      _ = worlds.secretly_either(
        owner: officer,
        outsiders: [ann],
        () => officer.post_call(Server.lessons.post(new_lesson("Rock"))),
        () => officer.post_call(Server.lessons.post(swapped_lesson())),
      )
    },
    except: ["POST /_calls/today/answer"],
  )
}

// Ann answers as well in one world as in the other, though with different words. From the next day
// on, nothing may remind her of which they were: before the lesson is due, on the day or after it.
test "a worker isn't told which answer is right when a lesson comes back" with scenarios {
  set_time_limit(5m)
  was_right = each(true, false)
  two_worlds.run(
    play,
    worlds => {
      (ann, officer) = (joined("ann"), signed_in("admin"))
      _ = worlds.secretly_either(
        owner: officer,
        outsiders: [ann],
        () => posted_and_answered(officer, ann, new_lesson("Rock"), was_right),
        () => posted_and_answered(officer, ann, swapped_lesson(), was_right),
      )

      rock = copy ann.send(Server.library.list())[0].posting.id
      for _ in 0..4 {
        wait(day)
        looks_around(ann, [rock])
      }

      :asking(stage, _) = ann.send(Server.today.card(rock)).step else panic("it's due")
      expect stage == if was_right { :review } else { :retry }

      // This shows the test how to acknowledge, so that it can try that on Rock.
      gas = posted(officer, "Gas")
      withdraws(officer, gas)
      ann.send(Server.withdrawals.acknowledge(gas))
    },
    except: ["POST /_calls/today/answer"],
  )
}

fn posted_and_answered(
  officer: TestClient,
  worker: TestClient,
  new: NewLesson,
  is_right: Bool,
) -> Reply {
  id = officer.send(Server.lessons.post(new))
  choice = if is_right { new.question.right } else { new.question.wrong[0] }
  worker.post_call(Server.today.answer(id, choice))
}

test "a worker can't tell that another has raised a concern" with scenarios {
  set_time_limit(5m)
  two_worlds.run(play, worlds => {
    (ann, bo, rock) = (joined("ann"), joined("bo"), posted(signed_in("admin"), "Rock"))
    _ = worlds.secretly(owner: ann, outsiders: [bo], () => {
      ann.post_call(Server.concerns.raise(rock, "Too vague."))
    })
  })
}

test "nobody else can tell which lessons a worker has opened" with scenarios {
  set_time_limit(5m)
  two_worlds.run(play, worlds => {
    (ann, bo, officer) = (joined("ann"), joined("bo"), signed_in("admin"))
    (rock, gas) = (posted(officer, "Rock"), posted(officer, "Gas"))
    _ = worlds.secretly(owner: ann, outsiders: [bo, officer, anonymous()], () => {
      ann.send(Server.withdrawals.record_opening(gas))
      ann.post_call(Server.withdrawals.record_opening(rock))
    })

    looks_around(bo, [rock, gas])
    withdraws(officer, gas)
    looks_around(bo, [rock, gas])
    bo.send(Server.withdrawals.acknowledge(gas))
  })
}

test "only officers can tell what a worker's email address is" with scenarios {
  set_time_limit(5m)
  two_worlds.run(play, worlds => {
    (admin, (bo, _)) = (signed_in("admin"), invited("bo"))
    _ = worlds.secretly_either(
      owner: admin,
      outsiders: [bo, anonymous()],
      () => admin.post_call(Server.people.invite("Ann", "ann@example.com", :worker, [])),
      () => admin.post_call(Server.people.invite("Ann", "amy@example.com", :worker, [])),
    )
  })
}

test "a worker can't tell which areas another is in" with scenarios {
  set_time_limit(5m)
  two_worlds.run(play, worlds => {
    officer = signed_in("admin")
    (pit, _, _) = three_areas(officer)
    ((_, ann_id), bo, rock) =
      (invited("ann"), worker_in("bo", [pit]), posted_for(officer, "Rock", [pit]))
    _ = worlds.secretly(owner: officer, outsiders: [bo, anonymous()], () => {
      officer.post_call(Server.people.set_areas(ann_id, Edit.of(List<Text>(), [pit])))
    })

    looks_around(bo, [rock])
    gas = posted(officer, "Gas")
    withdraws(officer, gas)
    bo.send(Server.withdrawals.acknowledge(gas))
  })
}

// ## Setting up the first test

const only_for_officers: List<Text> = [
  "/_calls/account/check_is_officer",
  "/_calls/areas/*",
  "/_calls/concerns/close",
  "/_calls/concerns/open",
  "/_calls/lessons/*",
  "/_calls/mine/*",
  "/_calls/overview/*",
  "/_calls/people/*",
  "/_calls/reports/*",
]

// List what a lower role may use after `except`, so that a route that's added later is refused too.
const not_for_workers = """
  /_calls/* except /_calls/session /_calls/sign_out /_calls/account/* /_calls/reset/*
  /_calls/today/* /_calls/library/* /_calls/withdrawals/* /_calls/concerns/mine /_calls/concerns/raise
  """

const only_for_admins = """
  /_calls/people/* except /_calls/people/list /_calls/people/invite
  /_calls/people/cancel_invitation /_calls/people/set_disabled /_calls/people/set_areas
  """

fn play_with_a_lesson(scene: fn()) {
  play(() => {
    _ = posted(signed_in("admin"), "Rock")
    scene()
  })
}

// This is called for each of two users, on one server. If the test can't make an export work, it
// prints a line to add here, and a release waits for that.
fn set_up_users(name: Str) -> Customer {
  (user, signed_out, admin) = (joined(name), joined("old-{name}"), signed_in("admin"))
  expect signed_out.post("/_calls/sign_out", "").status() == 204
  ((clerk, _), (leaver, leaver_id)) =
    (invited("clerk-{name}", :officer), invited("left-{name}", :officer))
  rock = copy user.send(Server.library.list())[0].posting.id
  user.send(Server.concerns.raise(rock, "{name} finds this vague."))
  Customer {
    people: [copy user],
    staff: [copy admin, copy clerk],  // They may see every user's data.
    staff_only: only_for_officers,
    refused: [
      (signed_out, "/_calls/account/me"),
      (user, not_for_workers),
      (clerk, only_for_admins),
    ],
    leavers: [(leaver, admin.new_call(Server.people.set_disabled(leaver_id, true)))],
  }
}
