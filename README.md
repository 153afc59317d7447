# Lamp Room

A mine's safety board, where lessons come back. Safety officers post short lessons, each with a check question, for everyone or for the work areas that need them. Before a shift, a worker answers the few that are new or due. Each right answer lengthens the wait before that lesson returns, and a wrong one brings it back the next day. Officers see what's being forgotten, which wrong answers are common and who has yet to answer a critical lesson. After an incident they can bring a lesson back for everyone. They can withdraw a faulty lesson, which tells everyone who had opened it. NOTES.md has the rules.

## Starting it
    ADMIN_EMAIL=you@example.com ADMIN_PASSWORD=a-long-password stet run --watch

Open http://127.0.0.1:8081, and sign in with those. Set the mine's time zone and the hour at which its day begins, add any work areas in Settings, post a lesson, and invite the crew. `stet run` prints each invitation's link in place of mailing it. Officers set each person's areas in People, and everyone sees their own in their account. Admins give roles, and can demote or disable each other.

    stet prove            # proves the claims
    stet test --scripts   # runs the tests, which need Node 22.15 or later, Python 3.9 or later, and Chromium
    stet accept           # records the stored types, after they change

## What's proved, and what's only tested
These are proved of every change that the server can make (`State.rules` in src/state.stet), and are also checked as each one is saved:
- An answer that's marked wrong makes the lesson due the next day, and one that's marked right makes the wait longer. Nothing else moves a due date, apart from bringing a lesson back.
- Only officers bring a lesson back, only while it's on the board, and that's never undone.
- A person's first answer of the day to a lesson is never replaced or removed, and nobody answers for someone else.
- Nobody answers more than the day's limit, even after a change of areas. Nobody answers a lesson that isn't for them, isn't due or has been withdrawn.
- Only officers post, change or withdraw lessons, change the settings, or set someone else's name. A posted question never changes, and a withdrawal is final.
- Only officers change the work areas, or who is in them. Nobody is put in an area that doesn't exist, no lesson on the board is given one, and an area isn't removed while either has it.
- An opening of a lesson is recorded only for the person who is signed in, only before a withdrawal, and is never removed.
- Nobody dismisses someone else's notice of a withdrawal, and none is dismissed before its lesson is withdrawn.
- A new setting doesn't change today's limit. Once anyone has answered, it doesn't change what day it is either. That the limit, zone and hour are saved as the officer chose them is only tested.
- Each worker's answer adds one to the count that the officers' figures come from, and nothing else changes those counts.

One more is proved of every change, but isn't checked as it's saved. Only a person's own answer makes a lesson's due date later for them, or takes away its "Brought back" mark. So a lesson that's due stays due until they answer it, though a withdrawal, their areas or the limit can keep it off their list.

These are proved of the calls that the page makes (src/lessons.stet, src/library.stet, src/people.stet, src/reports.stet, src/today.stet and src/withdrawals.stet):
- A lesson that's posted or edited is saved as the officer wrote it, with the areas that they chose, and a withdrawal with its reason.
- Any lesson on the board can be brought back. It then has the "Brought back" mark for everyone, and is due from that day unless it was due sooner. For someone who has answered it that day, it's due the next day. Someone who had the mark already keeps their date. Nothing else that's saved changes, including answers, waits and the officers' counts.
- Changing a person's areas saves what the officer chose, and changes nothing else. Setting them on an invitation is only tested.
- A worker's list has only lessons that are on the board, are for them and are due, once each. It leaves one of those off only when it's full. Every lesson is for someone who has no area.
- A list never has more than the limit has room for. Answers already given that day keep their places, so a lesson that's posted or brought back later may have to wait, even if it's critical. The places that are left go by these rules:
  - Overdue critical lessons are at the top, and are only left off for one another. One that has never been answered is overdue if it was posted before today began.
  - An overdue critical lesson that was missed or never answered isn't left off for a lesson that was right last time.
  - No critical lesson that's due is left off for an ordinary one.
  - A lesson with the "Brought back" mark is never behind an ordinary one without it, or left off for one. It can still be left off for critical lessons, or for others with the mark.
  - A marked critical lesson is never behind an unmarked one of its own group, or left off for one. There, and among ordinary lessons, a marked one is never behind one that was last brought back on an earlier day, or left off for it. Working out that day is only tested.
  - The day's one new lesson is never behind a routine check, or left off for one. That's the first of the person's ordinary lessons that they had never answered when the day began, and a routine check is an unmarked ordinary lesson that was right last time. No other new ordinary lesson goes ahead of a routine check, unless it's marked. The proof takes the order of lessons' ids for the order in which they were posted.
- A lesson that's left to answer has that mark exactly when it has been brought back since the person last answered it.
- An answer is accepted exactly when its lesson is on the person's list, and its words are one of the lesson's answers. The lesson is then off the list for the day, and loses any "Brought back" mark.
- An answer is marked right exactly when its words are the right answer. The wait then doubles, but grows by at most 30 days, or 7 for a critical lesson. Any other answer makes the lesson due the next day.
- A lesson's question is asked only while it's on the list, with all of its answers. The right one is named only after that day's answer, with a verdict on the words that were chosen.
- When the page reports that someone has opened a lesson on the board, that's recorded, and nothing else changes. The page is told correctly whether an opening has been recorded. That it reports each opening, and shows nothing but the title and topic until then, is only tested.
- Everyone who answered a withdrawn lesson, or whose opening of it was recorded, is sent a notice with the reason until they acknowledge it. Nobody else gets a notice, though anyone who is signed in can read the reason at the lesson's address. Acknowledging one notice leaves the others.
- The report of a critical lesson on the board names exactly the workers whom it's for and who have never answered it. No other report names any. Finding the current workers and their areas is only tested.

These are proved of a worker's list, questions, answers, openings, library, notices and notes, including each refusal (src/secrets.stet):
- Nothing that they're sent depends on anyone else's answers, due dates, openings, notes or areas, or on the officers' totals, from any day.
- Nothing that they're sent depends on which of a lesson's answers is right, until they've answered it that day. That goes for a returning lesson too, though they can still see whether they were right before.

The compiler also checks that saved answers and due dates are opened only for the person who is signed in, or by the store's rules.

Where the proofs stop:
- They take Stet's store and sign-in on trust, and say nothing of a call that panics or can't be saved.
- They go by the role that each account has. Who may give a role, or invite or disable someone, is only tested.
- They cover data that this app saved. Rows aren't checked again at startup.
- src/secrets.stet covers only the calls that it names, so add any new one to it. It says nothing of timing, and an open page refreshes whenever anyone saves something.

The rest is only tested:
- What day it is at the mine, when that day began, and that it never goes back, which takes the server's clock on trust. Every kind of clock change in 2027, at each hour that a day can begin, and random changes of zone and hour, are compared with plain models.
- The order of the rest of a list, including ties, and that missed ordinary lessons go ahead of the day's new one. So is the count of those that are waiting. Two months of random use, with and without changes of areas and lessons brought back, are compared with a plain model.
- What a worker is told about when a lesson comes back. The proofs cover the wait that's saved.
- The officers' figures, a worker's history, and their results so far that day. Ten weeks of a crew's answers are compared with a plain log.
- That a form is refused while text is left in "Work areas", and otherwise saves just the areas that it shows, and which area Enter picks. Each of the five forms is tried with random steps.
- That questions, explanations, reasons and notes keep their lines, which is measured in Chromium.
- The rules for an area's name, and how areas affect "Reached", the overview's counts of those yet to answer, a form's count of workers and the library. Also the dates on notes and withdrawals.
- For a lesson that's brought back: the day on its report, the days overdue, what the library and that day's results say, and that the officers' screens show the same figures.
- That no route, even one that's added later, tells a worker another's results or gives away a right answer early, and that officers aren't told which of two workers missed a lesson that both answered. Each test plays a scene twice, with only the secret changed, for new lessons and for returning ones.
- That officers aren't told what a worker has opened, and that a note shows its sender's address to officers alone.
- That visitors see nothing, and that workers can't open the officers' screens or manage accounts.
- That the right answer moves around from day to day, and all that the page shows. The width of the cards in Settings is only measured by `stet test src/mine.tests --browser`.
- Lost replies, races, crashes and failing disks, in simulation, and a board of 500 lessons and 40 areas on the built server.

Results aren't anonymous. The server's files say who gave each answer and who opened each lesson. A small total can show an officer one person's result. So can a large one, if they watch it change as a name leaves the list of those who have yet to answer. Every answer, first opening and bringing back is kept, in memory.

## Finding your way
- src/calendar.stet says what day it is. src/schedule.stet and src/day_list.stet decide when a lesson comes back, and src/figures.stet what counts as forgotten.
- src/area.stet says whom a lesson is for, and share/stand_in.stet has the words that no area may be called.
- src/state.stet and src/rules.stet have the saved data and its rules. src/access.stet says who may see what.
- src/today_rules.stet says what a fair list is, and src/look_alike.stet what a worker may know. Only proofs use them.
- The files that src/routes.stet lists export what the page calls. The page starts in site/src/app.stet.

The page uses Stet's look, icons, data tables, dialogs, menus, toasts, tooltips and combobox, whose MultiSelect picks areas. The bars and the weekly chart are drawn by hand, since there's no part for charts. A worker's lessons are large links and not a data table, so that they can be tapped on a phone with gloves on.

## Putting it online
Stet's pages are experimental.

For a hosting service, run `stet release --verify --target x86_64-linux-gnu` and then `stet deploy docker`, which adds a Dockerfile and out/backup. Ship everything in out/, and give it these settings. `stet doc DEPLOY BACKUPS` has the rest.
- HOST=0.0.0.0 serves other machines, and PORT is 8080 by default. HOSTS lists the names that people call it by, separated by commas, such as notes.example.com or a router's nas.lan or nas.fritz.box. The server refuses any other, apart from an address or a local name such as localhost.
- STET_BEHIND_PROXY=https says that a proxy in front of it handles TLS. With no proxy, as on a local network, set it to `none`. Passwords and cookies then travel unencrypted.
- DATA is the folder that it saves in, which has to be on a disk that lasts. After the first start, set DATA_THERE=1, so that it won't start empty if that disk is missing. Back it up with `out/backup --from FOLDER --to NEW_FOLDER`, and never with cp.
- Back up before an upgrade too, since an earlier release may refuse the data that a later one has saved.
- ADMIN_EMAIL and ADMIN_PASSWORD add an admin. Use an address that's yours, since its mail can reset the password. If no admin can sign in, a new address adds another.
- SMTP is the mail relay's HOST:PORT, and SMTP_LOGIN is user:password@HOST if it needs a login. MAIL_FROM is the sender's address, and SITE_URL is where a mail's links lead. Nobody can be invited without these.
