# Lamp Room

Lamp Room is a mine's safety board, on which lessons come back so that they aren't forgotten. Safety officers post short lessons, each with a check question, for everyone or for the work areas that need them. Before a shift, a worker answers the few that are new or due. Each right answer lengthens the wait before that lesson returns, and a wrong one brings it back the next day.

Officers see which lessons are being forgotten, which wrong answers are common, and who has yet to answer a critical lesson. They can bring a lesson back for everyone after an incident, and withdraw one that's faulty. NOTES.md has the rules in full.

## Trying it
Start the app from this folder, and wait until it prints `ready 8080`. It saves its board in the folder data/.

    ADMIN_EMAIL=you@example.com ADMIN_PASSWORD=a-long-password stet run

1. Open http://127.0.0.1:8080, and sign in with that address and password.
2. Choose "New lesson", fill it in as below, and choose "Post lesson".

   | Field | What to type |
   |-|-|
   | Title | Misfires |
   | What to remember | Never pull on a lead. |
   | Question | You find a misfire. What next? |
   | Right answer | Barricade it |
   | Wrong answer 1 | Pull it out |
   | Wrong answer 2 | Drill beside it |

3. In "People", choose "Invite someone". Give the name Ann and the address ann@example.com, and choose "Invite".
4. No mail is set up, so the terminal prints Ann's invitation. Open its link, type a password such as anns-own-password, and choose "Set password" and then "Sign in with it".
5. Sign in as Ann. Her list says "1 lesson before your shift".
6. Choose "Start", pick "Barricade it", and choose "Check my answer". She's told "That's right", and that the lesson comes back in 2 days.

At a real mine, begin in "Settings", which has the time zone, the hour at which each day begins, the daily limit and the work areas. Each person's role and areas are set in "People".

## Its limits
- Someone who is only invited is in no figure, and is shown as "Invited" even after their link has expired.
- A limit of 5 falls behind on a large board, where more lessons come due each day than a list has room for. An officer can raise it in "Settings".
- A report doesn't say who has answered since its lesson was brought back, or whether a correction has been posted.
- Lessons that were answered while the server's clock was ahead stay away until that date comes, even if they're brought back.
- A half-written lesson isn't always put back after a reload.
- Results aren't anonymous. The server's files say who gave each answer and who opened each lesson. A small total can show an officer one person's result, and so can a large one that changes as a name leaves "Yet to answer".
- Every answer, first opening and bringing back is kept for good, in the server's memory.

## What's proved, and what's only tested
The rules of the brief, SPEC.md, are proved:
- **A right answer lengthens the wait, and a wrong one makes the lesson due the next day.** An answer is right exactly when its words are the right answer's, and the wait grows as NOTES.md says.
- **A day's list never exceeds its limit,** counting the answers already given.
- **Overdue critical lessons come first,** and one is only left off a list for others like it.
- **Only a person's first answer of the day counts** for each lesson. It's never replaced or removed, and nobody answers for someone else.
- **Workers never see each other's results.** A worker's list, questions, library, notices, notes and refusals don't depend on anyone else's answers, due dates, openings, notes or areas, or on the officers' totals.
- **A withdrawn lesson takes no more answers,** and stays withdrawn.
- **Each worker's answer adds one to the counts behind the officers' figures,** and nothing else changes those. Working out the figures from them is only tested.

So are these:
- A list has the lessons that are on the board, are for that person and are due, and leaves one off only when it's full. It's in the order that NOTES.md gives, and nothing is left off for a lesson that's later in that order. An answer is accepted exactly when its lesson is on the list and its words are one of the choices.
- Nothing that a worker is sent depends on which answer is right, until they've answered that day. They can still see whether they were right before.
- Bringing a lesson back marks it and makes it due as NOTES.md says, and changes nothing else. Only a person's own answer takes the mark away, or makes their due date later.
- Exactly those who answered a withdrawn lesson, or whose opening of it was recorded, are sent its reason as a notice, until they acknowledge it themselves.
- Only officers change lessons, settings, areas or someone else's name. A lesson is saved as it was written, and its question never changes. No person, and no lesson on the board, has an area that's been removed.
- A new setting doesn't change today's limit, or what day it is once anyone has answered.
- The report of a critical lesson on the board names exactly the workers whom it's for and who have never answered it. Finding the current workers and their areas is only tested.

The proofs take Stet's store and sign-in on trust, and take the order of lessons' ids for the order of their posting. They cover data that this app saved, which isn't checked again at startup. They say nothing of a call that panics or can't be saved, or of timing, and an open page refreshes whenever anyone saves something. Those on what a worker is sent cover only the calls that src/secrets.stet names.

Everything else is only tested. That includes:
- Who may sign in, open the officers' screens, give a role, or invite or disable someone.
- What day it is at the mine, when that day began, and the day on which anything happened. All of that trusts the server's clock.
- The officers' figures, a worker's history, the count of lessons that are waiting, and what a worker is told about when a lesson comes back.
- That officers aren't told what a worker has opened, or which of two workers missed a lesson that both answered.
- All that the page shows and does, including that it reports each opening before it shows the lesson.
- What happens after lost replies, races, crashes and failing disks, which are simulated, and with 500 lessons on the built server.

## Working on it
    stet prove            # proves the claims
    stet test --scripts   # runs the tests, which need Node 22.15 or later, Python 3.9 or later, and Chromium
    stet accept           # records the stored types, after they change

One test of the layout only runs with `stet test src/mine.tests --browser`.

- The files that src/routes.stet lists export what the page calls. The page starts in site/src/app.stet.
- src/calendar.stet says what day it is, src/schedule.stet when a lesson is due, and src/day_list.stet where it goes on a list. src/figures.stet says what counts as forgotten, and src/area.stet whom a lesson is for.
- src/state.stet and src/rules.stet have the saved data, and the rules that every change has to keep. src/access.stet says who may see what.
- src/today_rules.stet says which lessons a list has to have, src/order_rules.stet their order, and src/look_alike.stet what a worker may know. Only proofs use them.
- src/helpers.tests has what the tests share. src/list_model.tests and src/crew.tests compare the app with plain models.

The page uses Stet's look, icons, data tables, dialogs, menus, toasts, tooltips and combobox, whose MultiSelect picks areas. The bars and the weekly chart are drawn by hand, since there's no part for charts. A worker's lessons are large links and not a data table, so that they can be tapped on a phone with gloves on.

## Putting it online
Stet's pages are experimental.

For a hosting service, run `stet release --verify --target x86_64-linux-gnu` and then `stet deploy docker`, which adds a Dockerfile and out/backup. Ship everything in out/, and give it these settings. `stet doc DEPLOY BACKUPS` has the rest.
- HOST=0.0.0.0 serves other machines, and PORT is 8080 by default. HOSTS lists the names that people call it by, separated by commas, such as notes.example.com or a router's nas.lan or nas.fritz.box. The server refuses any other, apart from an address or a local name such as localhost.
- STET_BEHIND_PROXY=https says that a proxy in front of it handles TLS. With no proxy, as on a local network, set it to `none`. Passwords and cookies then travel unencrypted.
- DATA is the folder that it saves in, which has to be on a disk that lasts. After the first start, set DATA_THERE=1, so that it won't start empty if that disk is missing. Back it up with `out/backup --from FOLDER --to NEW_FOLDER`, and never with cp.
- Back up before an upgrade too, since an earlier release may refuse the data that a later one has saved.
- ADMIN_EMAIL and ADMIN_PASSWORD add an admin. Use an address that's yours, since its mail can reset the password. If no admin can sign in, a new address adds another.
- SMTP is the mail relay's HOST:PORT, and SMTP_LOGIN is user:password@HOST if it needs a login. MAIL_FROM is the sender's address, and SITE_URL is where a mail's links lead. Nobody can be invited without these.
