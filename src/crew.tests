// Compares what a crew and its officers are shown with a plain log of who answered what. The log's
// sums are written from NOTES.md, and share no code with the server. Day 0 is a Monday.
import random
import server/scenarios { TestClient, day, kill, start, wait }
import ../share/score { Score }
import ./helpers { also_wrong, answers, joined, posted, right, signed_in, withdraws, wrong }
import ./library
import ./main { play }
import ./overview
import ./reports
import ./today

// The last of these is an officer.
const names: List<Text> = ["ann", "bo", "cy", "di", "ed", "admin"]
const crew_size = 5

// `was_right` is how this person's previous answer to the lesson went, if there was one.
data Logged { person: Int, id: Text, day: Int, choice: Text, was_right: Bool? }

fn score(log: [Logged]) -> Score {
  Score { right: log.count(it => it.choice == right), missed: log.count(it => it.choice != right) }
}

fn counted(log: [Logged], today: Int) -> List<Logged> {
  log.filter(it => it.person < crew_size and it.day / 7 > today / 7 - 8)
}

fn is_forgotten(log: [Logged]) -> Bool {
  reviews = score(log.filter(it => it.was_right == true))
  reviews.missed >= 3 and 3 * reviews.missed >= reviews.right
}

fn is_faulty(log: [Logged]) -> Bool {
  firsts = log.filter(it => it.was_right is none)
  [wrong, also_wrong].any(choice => {
    count = firsts.count(it => it.choice == choice)
    count >= 3 and count > score(firsts).right
  })
}

fn check_report(officer: TestClient, log: [Logged], id: Text, today: Int) {
  report = officer.send(Server.reports.lesson(id))
  recent = counted(log, today).filter(it => it.id == id)
  expect report.results.answers == score(recent)
  expect report.results.reviews == score(recent.filter(it => it.was_right == true))
  expect report.first_readings == score(recent.filter(it => it.was_right is none))
  expect report.results.is_being_forgotten == is_forgotten(recent)
  expect report.results.looks_faulty == is_faulty(recent)
  expect report.picks.size == 3
    and report.picks.all(pick => pick.count == recent.count(it => it.choice == pick.choice))
  expect report.weeks.map(week => week.score)
    == List.filled_by(8, i => score(recent.filter(it => it.day / 7 == today / 7 - 7 + i)))
  expect report.reached
    == Set.of(log.filter(it => it.id == id and it.person < crew_size).map(it => it.person)).size
}

fn check_overview(officer: TestClient, log: [Logged], on_board: [Text], today: Int) {
  page = officer.send(Server.overview.get())
  recent = counted(log, today).filter(it => on_board.has(it.id))
  expect page.answers == score(recent)
  expect page.reviews == score(recent.filter(it => it.was_right == true))
  expect page.answered_today
    == Set.of(counted(log, today).filter(it => it.day == today).map(it => it.person)).size
  expect page.forgotten.map(it => copy it.posting.id).sorted()
    == on_board.filter(id => is_forgotten(recent.filter(it => it.id == id)))
  expect page.faulty.map(it => copy it.posting.id)
    == on_board.filter(id => is_faulty(recent.filter(it => it.id == id)))

  counts = on_board
    .flat_map(
      id => [wrong, also_wrong].map(
        choice => recent.count(it => it.id == id and it.choice == choice)
      )
    )
    .filter(count => count > 1)
    .sorted_by(count => -count)
  expect page.mistakes.map(it => it.count) == counts[..min(5, counts.size)]
}

fn check_own_record(person: TestClient, own: [Logged], ids: [Text], today: Int) {
  list = person.send(Server.today.list())
  expect list.done.map(it => (copy it.posting.id, it.is_right))
    == own.filter(it => it.day == today).map(it => (copy it.id, it.choice == right)).sorted()
  expect list.done.size + list.to_do.size <= 5

  for id in ids {
    expect person.send(Server.library.one(id)).history
        .map(it => (it.day.day_number() - list.date.day_number(), it.is_right))
      == own.filter(it => it.id == id).map(it => (it.day - today, it.choice == right))
  }
}

test "over ten weeks, the figures and each person's record match a log of the answers"
    with scenarios {
  set_time_limit(5m)
  seed = each(1..=12)
  play(() => {
    for name in names[..crew_size] { _ = joined(name) }
    var ids = ["A", "B", "C", "D", "E", "F"].map(title => posted(signed_in("admin"), title))
    var on_board = copy ids, log = List<Logged>(), rng = random.new(u64(seed)), today = 0
    for round, days in [1, 1, 4, 1, 20, 28, 1, 6, 1, 1] {
      people = names.map(name => signed_in(name))
      officer = people[crew_size]
      for person, client in people {
        for item in client.send(Server.today.list()).to_do {
          if rng.below(5) == 0 { continue }
          (id, choice) = (item.posting.id, [right, right, wrong, wrong, also_wrong][rng.below(5)])
          answers(client, id, choice)
          last = log.last_where(it => it.person == person and it.id == id)
          log.push(Logged {
            person,
            id,
            day: today,
            choice,
            was_right: last.map(it => it.choice == right),
          })
        }
      }

      if round % 4 == 2 {
        withdraws(officer, on_board.remove(rng.below(on_board.size)))
        ids.push(posted(officer, "Corrected", is_critical: true))
        on_board.push(ids[ids.size - 1])
        kill()
        start([])
      }

      for id in ids { check_report(officer, log, id, today) }
      check_overview(officer, log, on_board, today)
      person = rng.below(people.size)
      check_own_record(people[person], log.filter(it => it.person == person), ids, today)
      wait(day * days)
      today += days
    }
  })
}
