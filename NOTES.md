# Notes

## Open questions
None.

## Rules that always hold
Who may do what:
- Nobody gets in without an invitation, and a visitor sees nothing.
- A **worker** reads lessons, answers their own list, sees their own results and work areas, and can tell the officers that a lesson seems wrong.
- An **officer** also posts, edits, withdraws and brings back lessons, sees the crew's totals, sets the daily limit, the time zone and the hour at which each day begins, and invites and disables workers. They add, rename and remove work areas, and set anyone's, including an admin's and their own.
- An **admin** is an officer who also gives out roles.

Answers:
- A wrong answer makes the lesson due the next day.
- Only an answer, or bringing a lesson back, moves a due date.
- Each right answer makes the wait longer than the one before. There's no longest wait.
- Only my first answer of the day counts for each lesson, and it's never changed or removed.
- Nobody answers for me, and nobody else can open my results.
- Officers see the crew's totals at once, however small, and never a result by name. So a total can be one person's, and the names of those who have yet to answer can show whose.
- Only officers learn who has yet to answer a lesson, or which areas someone else is in. Apart from "Reached" and those who have yet to answer, no figure takes account of areas.
- I'm not shown which answer is right until I've given mine.

The day's list:
- Once anyone has answered, no setting changes what day it is, and the day never goes back.
- My list never exceeds the day's limit, counting what I've already answered. The limit wins over a critical lesson, which can still be read in the library.
- Overdue critical lessons come first, so no other lesson takes a place that one of them needs.
- A lesson that I had right last time never takes the place of an overdue critical one that I missed or have never answered.
- The day's one new lesson is never left off my list for an unmarked ordinary lesson that I had right last time and haven't answered today.
- My list has only lessons that are for me, and no other is counted as waiting or can be answered. That goes for officers too.
- A lesson doesn't come back before it's due, and one that's for me and due is left off only when the list is full.

Work areas:
- A lesson is for everyone, or names one or more areas. It's **for me** if it's for everyone, if I have no area, or if we share one.
- No form is saved while its "Work areas" field shows text that would be ignored.
- No change of areas moves a due date, alters an answer, or gives me an extra answer that day.
- Nobody is in an area that has been removed, even someone who is disabled or only invited, and no lesson on the board names one.

Lessons:
- A posted lesson's question and answers never change, so its totals always mean the same thing.
- A withdrawn lesson is on nobody's list to answer, takes no more answers, and stays withdrawn.
- Everyone who opened a lesson before its withdrawal is told why, and no other worker learns what I've opened.
- Opening isn't answering. It moves no due date, uses none of the limit, and changes none of the officers' figures.
- Marking a lesson critical doesn't shorten a wait.
- The officers' totals are exactly the answers that workers gave.

Bringing a lesson back:
- Only officers can bring a lesson back, and only one that's on the board.
- Once a lesson that was brought back is due for me, it stays due until I answer it or it's withdrawn.
- It never makes a due date later, and changes nobody's history and none of the officers' figures.
- It gives nobody a second answer that day, or a place beyond the limit.

## Other rules that a user would notice
- The first right answer brings a lesson back in 2 days. Each one after that doubles the wait, but adds at most 30 days, or 7 for a critical lesson. A wrong answer starts this again.
- A critical lesson that someone has never answered is due on the day that it's posted, and overdue from the next, even if they joined later, or it was marked critical or became theirs later. Their list still calls it "New", with no count of days.
- The overdue critical lessons are followed by those that are due today. Each of those has three groups: missed last time, then never answered, then the rest. In each group the ones that are marked "Brought back" go first. Other ties go to the one that has been due longest, and then to the one that was posted first.
- After the critical lessons, a list has the ordinary ones that are marked "Brought back", and then the rest. Each of those has the ones missed last time, then other returning ones, then new ones. Within each group, the one that has waited longest is first.
- Among marked lessons, whether they're ordinary or in one critical group, the one that was last brought back on the latest day goes first. That's the day on its report, and those of the same day keep the order above.
- **The day's one new lesson** goes ahead of the unmarked ordinary lessons that I had right last time. It's the first that was posted of the ordinary lessons on the board that are for me, and that I had never answered when the day began. No other takes its turn when I answer it, or if it's marked. The next one does if it's withdrawn, is made critical or stops being for me.
- An officer can bring a lesson back from its report, as often as they like, and is asked to confirm. It can't be undone. The report shows the day on which that was last done.
- A lesson that's brought back is due that day for everyone, and overdue from the next. Anyone for whom it was already due keeps that earlier date, and areas still decide whose list it's on. For anyone who has already answered it that day, it's due the next day, so that day it's marked under "Done today", and their screens say that it comes back tomorrow.
- My list marks it "Brought back" until I next answer it, even if I've never answered it or I joined later. One that I've never answered is still "New", with no count of days. The mark doesn't move a critical lesson out of its group.
- My answer to it is like any other. A right one lengthens the whole wait that I had earned, counting from that day.
- A day begins at a whole hour from 00:00 to 12:00 in the mine's time zone, which is 00:00 in UTC until an officer sets them. When the clocks change, it begins the first time that they reach or pass that hour. The hours before it belong to the day before, for lists, limits, due dates, the day that a lesson was posted, brought back or withdrawn or a note was sent, history and the officers' weeks.
- Once anyone has answered, a new zone or hour is refused while it would make it a different day, and the officer is told when to try again. If both are saved together, they're judged together. A move of a whole day or more takes two changes.
- A new zone or hour doesn't change the day that a lesson was posted, brought back or withdrawn, or a note was sent. The exception is one that changes what day it is before anyone has answered, which dates them all afresh.
- The limit is from 1 to 20, and starts at 5. A new limit applies from the next day.
- A question's answers have to differ in more than capitals, the kind or number of spaces between words, or characters that don't show.
- A lesson's text, its question and explanation, a withdrawal's reason and a note to the officers keep their lines wherever they're shown.
- The answers are shuffled each day. A lesson that was right last time is asked before its text is shown again.
- Officers have a daily list too, but their answers aren't in the totals.
- The officers' figures cover this week and the seven before it, from Monday. "Reached" is for all time, and both of its numbers count only the current workers whom the lesson is for now.
- The report of a critical lesson on the board names those of them who have never answered it, in order of name, with their email addresses. The overview lists each such lesson that has any, with how many, oldest first.
- A lesson is **being forgotten** if, of the answers from workers who had it right the time before, at least 3 and at least a quarter were wrong.
- A lesson **looks faulty** if, on first reading, at least 3 workers chose one wrong answer, and more than chose the right one.
- The overview lists forgotten lessons with the critical ones first, and the five commonest wrong answers that were given more than once.
- Withdrawing a lesson takes a reason. It frees the lesson's place on a list, unless it was already answered that day. Its answers leave the overview, and stay in its own report.
- Everyone who had opened or answered a withdrawn lesson is shown the reason above their list, until they acknowledge it. An opening is one from their list or in the library. Seeing only the title doesn't count, and nor does an opening from before the app recorded them.
- The first time that someone opens a lesson, its text and question are shown only once the opening has been saved. If that fails, they can try again.
- An officer can edit a lesson's title, text, topic, critical mark and areas. That moves no due date that an answer has set. A corrected version of a withdrawn lesson is a new lesson to everyone whom it's for, and its form starts with the same areas.
- A person can have one open note to the officers about each lesson. It ends when an officer closes it or withdraws the lesson. Officers see the sender's email address beside their name, since anyone can change their name to anything. The box where a note is written says so.
- An area's name has 1 to 40 characters, some of which show. Names have to differ as a question's answers do, from each other and from "Everyone", "No area" and "Removed area". An area that already has one of those names keeps it until it's renamed. If an area can't be removed, the officer is told how many people are in it, and how many lessons on the board name it.
- A form with anything but spaces left in its "Work areas" field is refused at that field, and keeps all that was written. An area whose whole name is typed is offered first, with names compared as above, so Enter picks it. One that's already chosen isn't offered.
- A removed area's name isn't kept. A withdrawn lesson that named it shows "Removed area". So does a form on which it's chosen, such as that lesson's corrected version, which is refused until the officer takes it off.
- Inviting someone again replaces their areas, as it does their name and role. Canceling an invitation takes them out of their areas.
- A change of areas applies at once. A lesson that stops being for me keeps my history and its due date. If I've answered it today, it stays on show with its verdict and still uses the limit, but no screen says when it comes back.
- The library has every lesson on the board. Those that aren't for me come last, under "For other areas", and aren't counted in Known, Missed or To come. Notes and withdrawal notices take no account of areas.
