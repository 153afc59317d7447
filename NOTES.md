# Notes

## Open questions
- **Do the dates on a note and on a withdrawal follow the hour at which the day begins?** No. The ticket doesn't list them and nothing is counted from them, so they're still the date on the reader's own clock. At 02:00, one can be a day ahead of the list's. The alternative is to show the mine's day, as "Posted on" does.

## Rules that always hold
Who may do what:
- Nobody gets in without an invitation, and a visitor sees nothing.
- A **worker** reads lessons, answers their own list, sees their own results, and can tell the officers that a lesson seems wrong.
- An **officer** also posts, edits and withdraws lessons, sees the crew's totals, sets the daily limit, the time zone and the hour at which each day begins, and invites and disables workers.
- An **admin** is an officer who also gives out roles.

Answers:
- A wrong answer makes the lesson due the next day.
- Each right answer makes the wait longer than the one before. There's no longest wait.
- Only my first answer of the day counts for each lesson, and it's never changed or removed.
- Nobody answers for me, and nobody else can open my results.
- Officers see the crew's totals at once, however small, and never a result by name. So a total can be one person's.
- I'm not shown which answer is right until I've given mine.

The day's list:
- Once anyone has answered, no setting changes what day it is, and the day never goes back.
- My list never exceeds the day's limit, counting what I've already answered. The limit wins over a critical lesson, which can still be read in the library.
- Overdue critical lessons come first, so no other lesson takes a place that one of them needs.
- A lesson that I had right last time never takes the place of an overdue critical one that I missed or have never answered.
- A lesson doesn't come back before it's due, and a lesson that's due is left off only when the list is full.

Lessons:
- A posted lesson's question and answers never change, so its totals always mean the same thing.
- A withdrawn lesson is on nobody's list to answer, takes no more answers, and stays withdrawn.
- Everyone who opened a lesson before its withdrawal is told why, and no other worker learns what I've opened.
- Opening isn't answering. It moves no due date, uses none of the limit, and changes none of the officers' figures.
- Marking a lesson critical doesn't shorten a wait.
- The officers' totals are exactly the answers that workers gave.

## Other rules that a user would notice
- The first right answer brings a lesson back in 2 days. Each one after that doubles the wait, but adds at most 30 days, or 7 for a critical lesson. A wrong answer starts this again.
- A critical lesson that someone has never answered is due on the day that it's posted, and overdue from the next, even if they joined later or it was marked critical later. Their list still calls it "New", with no count of days.
- The overdue critical lessons are followed by those that are due today. Each group has those missed last time, then those never answered, then the rest. Ties go to the one that has been due longest, and then to the one that was posted first.
- After the critical lessons, a list has those missed last time, then other returning ones, then new ones. Within each group, the one that has waited longest is first.
- A day begins at a whole hour from 00:00 to 12:00 in the mine's time zone, which is 00:00 in UTC until an officer sets them. When the clocks change, it begins the first time that they reach or pass that hour. The hours before it belong to the day before, for lists, limits, due dates, the day that a lesson was posted, history and the officers' weeks.
- Once anyone has answered, a new zone or hour is refused while it would make it a different day, and the officer is told when to try again. If both are saved together, they're judged together. A move of a whole day or more takes two changes.
- A new zone or hour doesn't change the day that a lesson was posted. The exception is one that changes what day it is before anyone has answered, which dates every lesson afresh.
- The limit is from 1 to 20, and starts at 5. A new limit applies from the next day.
- A question's answers have to differ in more than capitals, the kind or number of spaces between words, or characters that don't show.
- The answers are shuffled each day. A lesson that was right last time is asked before its text is shown again.
- Officers have a daily list too, but their answers aren't in the totals.
- The officers' figures cover this week and the seven before it, from Monday. "Reached" is for all time, and counts only current workers.
- A lesson is **being forgotten** if, of the answers from workers who had it right the time before, at least 3 and at least a quarter were wrong.
- A lesson **looks faulty** if, on first reading, at least 3 workers chose one wrong answer, and more than chose the right one.
- The overview lists forgotten lessons with the critical ones first, and the five commonest wrong answers that were given more than once.
- Withdrawing a lesson takes a reason. It frees the lesson's place on a list, unless it was already answered that day. Its answers leave the overview, and stay in its own report.
- Everyone who had opened or answered a withdrawn lesson is shown the reason above their list, until they acknowledge it. An opening is one from their list or in the library. Seeing only the title doesn't count, and nor does an opening from before the app recorded them.
- The first time that someone opens a lesson, its text and question are shown only once the opening has been saved. If that fails, they can try again.
- An officer can edit a lesson's title, text, topic and critical mark. That moves no due date that an answer has set. A corrected version of a withdrawn lesson is a new lesson to everyone.
- A person can have one open note to the officers about each lesson. It ends when an officer closes it or withdraws the lesson. Officers see the sender's email address beside their name, since anyone can change their name to anything. The box where a note is written says so.
